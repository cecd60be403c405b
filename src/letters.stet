// The wording of the breach and recovery mails.
import unicode
import ./growth
import ./sections { Notice }

pub data Letter { subject: Text, body: Text }

pub fn write(branch: Str, section: Str, notice: Notice) -> Letter {
  match notice.kind {
    :breach => breach(branch, section, notice)
    :recovery => recovery(branch, section, notice)
  }
}

fn breach(branch: Str, section: Str, notice: Notice) -> Letter {
  excess = in_bytes(growth.change(notice.limits.budget, notice.size))
  target = in_bytes(notice.limits.recovery_size())
  body = """
    {section} is {excess} over its budget.

    {facts_of(branch, notice)}
    {symbols_of(notice)}
    The next mail comes when it has recovered, at {target} or less.

    """
  Letter { subject: "[{branch}] Size breach: {section} is {excess} over budget", body }
}

fn recovery(branch: Str, section: Str, notice: Notice) -> Letter {
  room = in_bytes(growth.change(notice.size, notice.limits.budget))
  Letter {
    subject: "[{branch}] Size recovery: {section} is back within budget",
    body: "{section} has recovered, with {room} to spare.\n\n{facts_of(branch, notice)}",
  }
}

fn facts_of(branch: Str, notice: Notice) -> Text {
  var facts = """
    Branch:  {branch}
    Commit:  {notice.commit}
    Size:    {in_bytes(notice.size)}
    Budget:  {in_bytes(notice.limits.budget)}
    Margin:  {in_bytes(notice.limits.margin)}

    """
  if notice.previous is some(previous) {
    change = growth.change(previous.size, notice.size)
    sign = if change > 0 { "+" } else { "" }
    facts.add("Change:  {sign}{in_bytes(change)} since {previous.commit}\n")
  }

  facts
}

fn symbols_of(notice: Notice) -> Text {
  if notice.grew_most.is_empty() { return "No symbol is known to have grown.\n" }

  if notice.previous is some(previous) and previous.has_symbols {
    var rows: List<List<Text>> = [["Growth", "Before", "After", "Symbol"]]
    for row in notice.grew_most {
      increase = growth.change(row.before, row.after)
      rows.push([
        "+{increase.with_commas()}",
        row.before.with_commas(),
        row.after.with_commas(),
        row.symbol,
      ])
    }

    return "The symbols that grew most, in bytes:\n\n"
      + unicode.format_table(rows, [:right, :right, :right])
  }

  var rows: List<List<Text>> = [["Size", "Symbol"]]
  for row in notice.grew_most { rows.push([row.after.with_commas(), row.symbol]) }
  "There are no earlier symbols to compare with. The largest, in bytes:\n\n"
    + unicode.format_table(rows, [:right])
}

pub fn in_bytes(count: Int) -> Text {
  "{count.with_commas()} {if count == 1 or count == -1 { "byte" } else { "bytes" }}"
}
