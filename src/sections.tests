const limits = Limits { budget: 1000, margin: 100 }

// Returns a section after the commits c0, c1 and so on, which have these sizes.
fn section_after(sizes: [ByteCount]) -> Section {
  var section = Section.new()
  for index, size in sizes { section.measure("c{index}", Measurement { size }, limits) }
  section
}

fn Section.queued(self) -> Text {
  @outbox.map(pending => "{pending.notice.kind.name} {pending.notice.commit}").join(", ")
}

test "a size that wobbles around the budget is one episode" {
  expect section_after([1000, 1001, 999, 1002, 901, 1500]).queued() == "breach c1"
  expect section_after([1001, 999, 1002, 900, 1000, 899]).queued() == "breach c0, recovery c3"
}

test "each episode has its own two mails" {
  expect section_after([0, 2000, 0, 2000, 0]).queued()
    == "breach c1, recovery c2, breach c3, recovery c4"
}

test "growth is measured from the commit before, even if that sent no mail" {
  var section = Section.new()
  for index, size in [10, 990, 1010] {
    symbols: Map<Text, ByteCount> = Map.of_pairs([("main", size)])
    section.measure("c{index}", Measurement { size, symbols }, limits)
  }

  expect section.outbox.map(pending => pending.notice) == [
    Notice {
      kind: :breach,
      commit: "c2",
      size: 1010,
      limits,
      previous: Previous { commit: "c1", size: 990, has_symbols: true },
      grew_most: [Growth { symbol: "main", before: 990, after: 1010 }],
    },
  ]
}

const owners: Owners = ["ann@fw.test", "bob@fw.test"]

test "an owner isn't due a recovery before the breach" {
  var section = section_after([2000, 0])
  expect section.due_to(0, owners) == owners
  expect section.due_to(1, owners).is_empty()

  section.note_accepted(0, ["bob@fw.test"])
  expect section.due_to(0, owners) == ["ann@fw.test"]
  expect section.due_to(1, owners) == ["bob@fw.test"]
}

test "a breach is recorded once every owner has its mail" {
  var section = section_after([2000])
  section.note_accepted(0, ["ann@fw.test"])
  expect not section.record_oldest(owners)
  expect section.is_in_breach() and not section.is_breach_recorded

  section.note_accepted(0, ["bob@fw.test"])
  expect section.record_oldest(owners)
  expect section.is_breach_recorded and section.outbox.is_empty()

  section.measure("c1", Measurement { size: 0 }, limits)
  expect section.queued() == "recovery c1"
}
