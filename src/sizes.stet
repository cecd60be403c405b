// Reads the sizes that the build measured. A line gives the size of a section, or of a symbol in a
// section that's listed above it:
//
//     .text 65600
//     .text 0x1f4 uart_init
import ./budgets { ByteCount }

pub data Measurement { size: ByteCount, symbols: Map<Text, ByteCount> = Map() }

// Each section's measurement, by the section's name.
pub type Sizes = Map<Text, Measurement>

pub table Problem  | message: LogLine {
  not_utf8         | "the line isn't UTF-8"
  bad_size         | "expected a section's name, and then a size from 0 to 2^63 - 1 bytes"
  repeated_section | "the section's size has been given already"
  unknown_section  | "a symbol has to come after the size of its section"
  symbol_too_large | "the symbols with this name add up to more than 2^63 - 1 bytes"
}

pub data BadLine { number: Int, problem: Problem }

const byte_order_mark = "\u{feff}"
const blank = ascii_set(" \t")

// Returns the sizes of the sections in `budgeted`. The others' lines only have to be well formed.
pub fn parse(input: [u8], budgeted: [Text]) -> Sizes {
  var sizes: Sizes = Map(), ignored = Set<Text>()
  for index, line in input.split('\n').list() {
    add_line(edit sizes, edit ignored, budgeted, line) catch problem {
      fail BadLine { number: index + 1, problem }
    }
  }

  sizes
}

fn add_line(edit sizes: Sizes, edit ignored: Set<Text>, budgeted: [Text], line: [u8]) {
  // Any line can begin with a mark, since the sizes may have been joined from several files.
  text = line.utf8()?.trim_prefix(byte_order_mark) else fail Problem.not_utf8
  if text.is_blank() { return }

  (section, rest) = first_word(text.trim())
  (digits, symbol) = first_word(rest)
  size = parse_size(digits) else fail Problem.bad_size
  if not budgeted.has(section) {
    // A symbol whose section is misspelled would otherwise go missing from the mails.
    if not symbol.is_empty() and not ignored.has(section) { fail Problem.unknown_section }
    ignored.add(section)
    return
  }

  if symbol.is_empty() {
    if sizes.has(section) { fail Problem.repeated_section }
    sizes[section] = Measurement { size }
    return
  }

  // Static symbols from different files can share a name, and nothing else tells them apart.
  edit measurement = sizes.get(section) else fail Problem.unknown_section
  edit total = measurement.symbols.get_or_insert(symbol, 0)
  total = total.checked_add(size) else fail Problem.symbol_too_large
}

// Returns the first word, and what follows the blanks after it.
fn first_word(text: Str) -> (Str, Str) {
  end = text.find_in(blank) else text.size
  (text[..end], text[end..].trim_start())
}

fn parse_size(digits: Str) -> ByteCount? {
  if digits.strip_prefix("0x") is some(hex) {
    hex.parse_digits(16)
  } else {
    digits.parse_digits(10)
  }
}
