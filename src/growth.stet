// Works out how sizes changed from one commit to the next.
import ./budgets { ByteCount }

const max_listed_symbols = 10

pub data Growth { symbol: Text, before: ByteCount, after: ByteCount }

// Returns by how many bytes a size went up, which is negative if it went down.
pub fn change(before: ByteCount, after: ByteCount) -> Int {
  claim never panics
  claim before + result == after

  after - before
}

// Returns the symbols that grew most, largest growth first, with ties in order of name. A symbol
// that's new grew from 0.
pub fn grew_most(before: Map<Text, ByteCount>, after: Map<Text, ByteCount>) -> List<Growth> {
  claim every growth in result {
    growth.before == (before.get(growth.symbol) else 0)
      and after.get(growth.symbol) == growth.after
      and growth.after > growth.before
  }

  var grown = List<Growth>()
  for symbol, size in after {
    previous = before.get(symbol) else 0
    if size > previous { grown.push(Growth { symbol, before: previous, after: size }) }
  }

  grown.sort_by(growth => (-change(growth.before, growth.after), growth.symbol[..]))
  grown.truncate(max_listed_symbols)
  grown
}
