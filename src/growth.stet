// Works out how sizes changed from one commit to the next.
import ./budgets { ByteCount }

const max_listed_symbols = 10

pub data Growth { symbol: Text, before: ByteCount, after: ByteCount }

// Returns by how many bytes a size went up, which is negative if it went down.
pub fn change(before: ByteCount, after: ByteCount) -> Int {
  claim never panics
  claim before + result == after

  after - before
}

// Whether `a` comes before `b` in a mail: it grew more, or as much and its name comes first.
spec fn outranks(a: Growth, b: Growth) -> Bool {
  a.after - a.before > b.after - b.before
    or (a.after - a.before == b.after - b.before and a.symbol < b.symbol)
}

// Whether the symbol grew, and these are its sizes. A symbol that's new grew from 0.
spec fn is_true_growth(
  growth: Growth,
  before: Map<Text, ByteCount>,
  after: Map<Text, ByteCount>,
) -> Bool {
  growth.before == (before.get(growth.symbol) else 0)
    and after.get(growth.symbol) == growth.after
    and growth.after > growth.before
}

// Returns the ten symbols that grew most, or all that grew if there are fewer.
pub fn grew_most(before: Map<Text, ByteCount>, after: Map<Text, ByteCount>) -> List<Growth> {
  claim result.size <= 10
  claim every growth in result { is_true_growth(growth, before, after) }

  // The order is strict, so no symbol is listed twice.
  claim every j in 0..result.size {
    every i in 0..j { outranks(result[i], result[j]) }
  }

  // A symbol that grew is only left out to make room for ten that outrank it.
  claim every growth: Growth {
    if is_true_growth(growth, before, after) and not result.has(growth) {
      result.size == 10 and every listed in result { outranks(listed, growth) }
    }
  }

  var grown = List<Growth>()
  for symbol, size in after {
    invariant every growth in grown {
      is_true_growth(growth, before, after) and not _rest.has(growth.symbol)
    }

    invariant every growth: Growth {
      if is_true_growth(growth, before, after) and not _rest.has(growth.symbol) {
        grown.has(growth)
      }
    }

    invariant every j in 0..grown.size {
      every i in 0..j { grown[i].symbol != grown[j].symbol }
    }

    previous = before.get(symbol) else 0
    if size > previous { grown.push(Growth { symbol, before: previous, after: size }) }
  }

  grown.sort_by(growth => (-change(growth.before, growth.after), growth.symbol[..]))

  grown.truncate(max_listed_symbols)
  grown
}
