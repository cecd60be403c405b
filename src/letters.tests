import ./budgets { Limits }
import ./growth { Growth }
import ./sections { Previous }

const over_budget = Notice {
  kind: :breach,
  commit: "9fceb02",
  size: 66_800,
  limits: Limits { budget: 65_536, margin: 512 },
  previous: Previous { commit: "1a410ef", size: 65_000, has_symbols: true },
  grew_most: [
    Growth { symbol: "crc_table", before: 0, after: 1024 },
    Growth { symbol: "uart_init", before: 124, after: 900 },
  ],
}

test "a breach mail has the commit, the size, the budget and the symbols" {
  letter = write("main", ".text", over_budget)
  expect letter.subject == "[main] Size breach: .text is 1,264 bytes over budget"
  expect letter.body == """
    .text is 1,264 bytes over its budget.

    Branch:  main
    Commit:  9fceb02
    Size:    66,800 bytes
    Budget:  65,536 bytes
    Margin:  512 bytes
    Change:  +1,800 bytes since 1a410ef

    The symbols that grew most, in bytes:

    Growth  Before  After  Symbol
    +1,024       0  1,024  crc_table
      +776     124    900  uart_init

    The next mail comes when it has recovered, at 65,024 bytes or less.

    """
}

test "a recovery mail says how much room there is" {
  notice = Notice { ..over_budget, kind: :recovery, size: 64_999, grew_most: [] }
  letter = write("main", ".text", notice)
  expect letter.subject == "[main] Size recovery: .text is back within budget"
  expect letter.body == """
    .text has recovered, with 537 bytes to spare.

    Branch:  main
    Commit:  9fceb02
    Size:    64,999 bytes
    Budget:  65,536 bytes
    Margin:  512 bytes
    Change:  -1 byte since 1a410ef

    """
}

test "with nothing to compare with, the symbols aren't said to have grown" {
  previous = each<Previous?>(none, Previous { commit: "1a410ef", size: 9, has_symbols: false })
  body = write("main", ".text", Notice { ..over_budget, previous }).body
  expect body.contains("The largest, in bytes:\n\n Size  Symbol\n1,024  crc_table\n")
  expect body.contains("Change:") == (previous is not none)
}

test "a breach with no symbols says so" {
  body = write("main", ".text", Notice { ..over_budget, grew_most: [] }).body
  expect body.contains("\nNo symbol is known to have grown.\n")
}

test "the largest change is written exactly" {
  previous = Previous { commit: "1a410ef", size: 0, has_symbols: true }
  body = write("main", ".text", Notice { ..over_budget, size: Int.max_value(), previous }).body
  expect body.contains("+9,223,372,036,854,775,807 bytes since")
}
