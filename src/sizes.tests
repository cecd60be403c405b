fn read_sizes(input: [u8]) -> Sizes { parse(input, [".text", ".boot", "code", "boot", "a", "b"]) }

test "reads sections and their symbols, in decimal or hex" {
  sizes =
    read_sizes(".text 1000\r\n\n  .boot\t0x1F0\n.text 0x10 main\n.text  7  operator new(int) ")
  expect sizes == Map.of_pairs([
    (
      ".text",
      Measurement { size: 1000, symbols: Map.of_pairs([("main", 16), ("operator new(int)", 7)]) },
    ),
    (".boot", Measurement { size: 496 }),
  ])
}

test "symbols that share a name are added up within their section" {
  sizes = read_sizes("a 9\nb 9\na 2 init\nb 1 init\na 3 init\n")
  expect sizes.get("a")?.symbols.get("init") == 5
  expect sizes.get("b")?.symbols.get("init") == 1
}

test "the largest size is read exactly" {
  expect read_sizes("a 9223372036854775807").get("a")?.size == Int.max_value()
}

test "a size that isn't a whole number of bytes in range is refused" {
  size = each("", "-1", "+1", "1.5", "4K", "0x", "9223372036854775808", "0x8000000000000000")
  expect read_sizes("a 1\nb {size}") fails BadLine { number: 2, problem: :bad_size }
}

test "each other mistake is reported with its line" {
  expect read_sizes("a 1\n\na 1") fails BadLine { number: 3, problem: :repeated_section }
  expect read_sizes("a 1 main") fails BadLine { number: 1, problem: :unknown_section }
  expect read_sizes(concat(["a 1\n", [u8(0xff)]])) fails BadLine { number: 2, problem: :not_utf8 }
  expect read_sizes("a 1\na 9223372036854775807 f\na 1 f") fails BadLine {
    number: 3,
    problem: :symbol_too_large,
  }
}

test "a section with no budget is left out, but its lines have to be well formed" {
  expect read_sizes("other 1\nother 2\nother 1 f\na 3").keys() == ["a"]
  expect read_sizes("a 1\nother many") fails BadLine { number: 2, problem: :bad_size }
  expect read_sizes(".text 1\ntext 1 main") fails BadLine { number: 2, problem: :unknown_section }
}

test "a damaged input is read or refused" (position: u16, new_byte: u8) {
  var input = copy ".text 0x100\n.text 16 größe\n.boot 7\n".bytes
  input[Int(position) % input.size] = new_byte
  sizes = read_sizes(input) catch e {
    expect 1 <= e.number <= 4
    return
  }

  expect sizes.size >= 1
}

type SymbolName = start | main | init

test "any sizes read back as they were written" (
  size: ByteCount,
  symbols: List<(SymbolName, u32)>,
  is_hex: Bool,
) {
  var input = "code {digits_of(size, is_hex)}\nboot 7\n", expected = Measurement { size }
  for (name, bytes) in symbols {
    input.add("code {digits_of(bytes, is_hex)} {name.name}\n")
    expected.symbols.get_or_insert(name.name, 0) += bytes
  }

  expect read_sizes(input) == Map.of_pairs([("code", expected), ("boot", Measurement { size: 7 })])
}

fn digits_of(size: ByteCount, is_hex: Bool) -> Text {
  if is_hex { "0x{size.hex(16)}" } else { "{size}" }
}

test "a byte-order mark isn't part of the first section's name" {
  expect read_sizes("\u{feff}.text 1001\r\n").get(".text")?.size == 1001
}

type Gap = space | tab | both
data LineStyle { has_mark: Bool, indent: Gap?, gap: Gap, padding: Gap?, has_cr: Bool }

table spaces(gap: Gap) -> Str {
  :space => " "
  :tab   => "\t"
  :both  => " \t "
}

fn LineStyle.write(self, words: [Str]) -> Text {
  mark = if @has_mark { "\u{feff}" } else { "" }
  indent = @indent.map(gap => spaces(gap)) else ""
  padding = @padding.map(gap => spaces(gap)) else ""
  "{mark}{indent}{words.join(spaces(@gap))}{padding}{if @has_cr { "\r\n" } else { "\n" }}"
}

// Any line may have been the first of a file, since the sizes are often joined from several.
test "what can't be seen in a line doesn't change its meaning" (styles: [LineStyle; 4]) {
  input = styles[0].write(["a", "9"])
    + styles[1].write([])
    + styles[2].write(["b", "0x8"])
    + styles[3].write(["a", "7", "main"])
  expect read_sizes(input) == Map.of_pairs([
    ("a", Measurement { size: 9, symbols: Map.of_pairs([("main", 7)]) }),
    ("b", Measurement { size: 8 }),
  ])
}
