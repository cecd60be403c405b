// These tests run the real main on a simulated machine, beside a simulated relay.
import json
import tasks
import server/scenarios {
  Checkpoint, CommandResult, check_concurrent, checkpoint, mail_relay_address, peer_address,
  read_file, run_command, set_disk_fault, set_peer, write_file,
}
import ./model { Build, Delivery, Model, Owner }

const budgets = """
  \{"sender": "ci@fw.test", "sections": \{
    "code": \{"budget": 1000, "margin": 100, "owners": ["ann@fw.test", "bob@fw.test"]\},
    "boot": \{"budget": 50, "margin": 0, "owners": ["cy@fw.test"]\}
  \}\}
  """

fn with_tool(scene: fn()) {
  settings: [Str] = ["SMTP={mail_relay_address("smtp")}"]
  scenarios.run(main, autostart: false, settings: settings, files: [("budgets", budgets)], scene)
}

fn arguments(commit: Str, branch: Str = "main") -> Text {
  "--config budgets --state state --branch {branch} --commit {commit}"
}

fn build(commit: Str, code: Int, boot: Int = 0, branch: Str = "main") -> CommandResult {
  run_command(arguments(commit, branch), input: "code {code}\nboot {boot}\n")
}

// Returns the mails that the relay got for this owner, as in "breach c1".
fn inbox(since: Checkpoint, owner: Str) -> List<Text> {
  since.outgoing_calls("MAIL {owner}@fw.test").map(mail => summary(mail))
}

fn summary(mail: scenarios.OutgoingCall) -> Text {
  kind = if mail.header("subject").contains("Size breach") { "breach" } else { "recovery" }
  line = mail.body.lines().first_where(each_line => each_line.starts_with("Commit:")) else ""
  "{kind} {line.trim_prefix("Commit:").trim()}"
}

test "a breach is mailed to the section's owners, with the symbols that grew" with scenarios {
  with_tool(() => {
    since = checkpoint()
    expect run_command(arguments("c1"), input: "code 990\ncode 90 main\nboot 50\n")
      == CommandResult { stdout: "code: 990 of 1,000 bytes, ok\nboot: 50 of 50 bytes, ok\n" }

    write_file("sizes", "code 1020\ncode 120 main\nboot 50\n")
    printed = """
      code: 1,020 of 1,000 bytes, in breach
      boot: 50 of 50 bytes, ok
      mailed ann@fw.test, bob@fw.test: [main] Size breach: code is 20 bytes over budget

      """
    expect run_command("{arguments("c2")} sizes") == CommandResult { stdout: printed }
    expect inbox(since, "ann") == ["breach c2"] and inbox(since, "bob") == ["breach c2"]
    expect inbox(since, "cy").is_empty()
    expect since.outgoing_calls("MAIL")[0].body.contains("   +30      90    120  main")
  })
}

test "a size that wobbles sends one breach and one recovery" with scenarios {
  with_tool(() => {
    since = checkpoint()
    for index, size in [1000, 1001, 999, 1003, 901, 1001, 900, 1000] {
      expect build("c{index}", size).exit_code == 0
    }

    expect inbox(since, "ann") == ["breach c1", "recovery c6"]
  })
}

test "a commit that's seen twice changes nothing" with scenarios {
  with_tool(() => {
    _ = build("c1", 1001)
    _ = build("c2", 900)
    since = checkpoint()
    saved = read_file("state/main.json")
    expect build("c1", 1001) == CommandResult { stdout: "c1 has been seen before\n" }
    expect read_file("state/main.json") == saved
    expect since.outgoing_calls("MAIL").is_empty()
  })
}

test "a section that gets a budget waits for the next new commit" with scenarios {
  with_tool(() => {
    since = checkpoint()
    _ = build("c1", 0)
    write_file("budgets", budgets.replace(`"boot"`, `"data"`))
    expect run_command(arguments("c1"), input: "code 0\ndata 51\n").exit_code == 0
    expect run_command(arguments("c2"), input: "code 0\ndata 51\n").exit_code == 0
    expect inbox(since, "cy") == ["breach c2"]
  })
}

// A linker script can place two sections of one name, and `size -A` then lists both.
test "a section with no budget may be listed twice" with scenarios {
  with_tool(() => {
    since = checkpoint()
    input = "code 1001\n.noinit 4\nboot 0\n.noinit 4\n.noinit 4 flags\n"
    expect run_command(arguments("c1"), input: input).exit_code == 0
    expect inbox(since, "ann") == ["breach c1"]
  })
}

// Two of these names are close to those that have a budget.
type OtherSection = code2 | boo | debug
type OtherSize = zero | small | largest
data OtherLine { position: u8, section: OtherSection, size: OtherSize, has_symbol: Bool }
type OtherLines = List<OtherLine> where it.size <= 8

fn OtherLine.text(self) -> Text {
  size = match @size {
    :zero => 0
    :small => 2000
    :largest => Int.max_value()
  }

  "{@section.name} {size}{if @has_symbol { " main" } else { "" }}"
}

test "lines about sections with no budget never change what a run does" (others: OtherLines)
    with scenarios {
  with_tool(() => {
    var lines: List<Text> = ["code 1001", "code 90 main", "boot 50"]
    expected = run_command(arguments("c1"), input: lines.join("\n"))
    for other in others {
      lines.insert(Int(other.position) % (lines.size + 1), other.text())
    }

    // A symbol has to come after its section.
    for section in OtherSection.all {
      if others.any(other => other.section == section and other.has_symbol) {
        lines.insert(0, "{section.name} 1")
      }
    }

    command = arguments("c1").replace("--state state", "--state second")
    expect run_command(command, input: lines.join("\n")) == expected and expected.exit_code == 0
    expect read_file("second/main.json") == read_file("state/main.json")
  })
}

test "each branch has its own episodes" with scenarios {
  with_tool(() => {
    since = checkpoint()
    _ = build("c1", 1001)
    _ = build("c1", 1001, branch: "fix/uart")
    _ = build("c2", 900, branch: "fix/uart")
    _ = build("c3", 1001)
    expect inbox(since, "ann") == ["breach c1", "breach c1", "recovery c2"]

    // Otherwise a mailbox would hide the second branch's mail.
    ids = since.outgoing_calls("MAIL ann@fw.test").map(mail => mail.header("message-id"))
    expect Set.of(ids).size == 3
  })
}

test "mail waits while the relay is down, and still names its own commit" with scenarios {
  with_tool(() => {
    since = checkpoint()
    set_peer("smtp", :down)
    failed = build("c1", 1001)
    expect failed.exit_code == 1 and failed.stderr.contains("not sent to ann@fw.test: ")

    set_peer("smtp", :ok)
    expect build("c2", 900).exit_code == 0
    expect inbox(since, "ann") == ["breach c1", "recovery c2"]
  })
}

test "a relay that never greets is waited for once, however many sections have mail"
    with scenarios {
  // An HTTP server takes the connection, and then waits for the client to speak first.
  silent = peer_address("silent").trim_prefix("http://")
  with_tool(() => {
    since = checkpoint()
    started = Clock.monotonic()
    expect run_command("SMTP={silent} {arguments("c1")}", input: "code 1001\nboot 51\n").exit_code
      == 1
    expect Clock.monotonic() - started < 40s

    expect build("c1", 1001, 51).exit_code == 0
    expect inbox(since, "ann") == ["breach c1"] and inbox(since, "cy") == ["breach c1"]
  })
}

// A mail that couldn't be written would wait forever, and hold up those behind it.
test "odd names and senders still make a mail" with scenarios {
  long_domain = "{"d".repeat(60)}.".repeat(4) + "test"
  sender = each<Text>("a..b@fw.test", "ci@localhost", "ci@[IPv6:::1]", "ci@{long_domain}")
  section = each<Text>("a\u{0}\u{3}\rb", "größe", "x".repeat(2000))
  with_tool(() => {
    since = checkpoint()
    write_file(
      "budgets",
      budgets.replace("ci@fw.test", sender).replace(`"code"`, json.quote(section)),
    )
    input = "{section} 1001\n{section} 9 \u{1b}[2J\u{0}\nboot 0\n"
    expect run_command(arguments("c1"), input: input).exit_code == 0
    expect inbox(since, "ann") == ["breach c1"]
  })
}

fn stopped(exit_code: Int, message: Str) -> CommandResult {
  CommandResult { exit_code, stderr: "size-mailer: {message}\n" }
}

test "bad input is refused with 2, and isn't recorded" with scenarios {
  with_tool(() => {
    expect run_command(arguments("c1"), input: "code 1001\n")
      == stopped(2, "no size was given for boot. If it's empty, give 0")
    expect run_command(arguments("c1"), input: "code 1\ncode 2\n")
      == stopped(2, "line 2 of the sizes: the section's size has been given already")
    expect run_command("{arguments("c1")} absent") == stopped(2, `"absent": no such file or folder`)
    expect build("''", 1001).exit_code == 2
    expect build("c1", 1001, branch: "'a\nb'").exit_code == 2

    write_file("budgets", `{"sections": {}}`)
    expect build("c1", 1001) == stopped(2, "budgets: sender: is needed")
    expect read_file("state/main.json") is none
  })
}

test "a bad relay setting is refused, even if no mail is due" with scenarios {
  with_tool(() => {
    write_file("sizes", "code 1\nboot 1\n")
    command = "{arguments("c1")} sizes"
    expect run_command("SMTP=nonsense {command}") == stopped(2, relays.BadSetting.address.message)
    expect run_command("SMTP=mail.test:25 {command} --no-tls")
      == stopped(2, relays.BadSetting.plain_address.message)
    expect run_command("SMTP_LOGIN=ci:secret@other.test {command}")
      == stopped(2, relays.BadSetting.login.message)
  })
}

test "a state that can't be read or saved stops the run with 3, before any mail" with scenarios {
  with_tool(() => {
    since = checkpoint()
    _ = build("c1", 0)
    set_disk_fault(:full)
    expect build("c2", 1001).exit_code == 3

    set_disk_fault(:ok)
    write_file("state/main.json", "damaged")
    expect build("c2", 1001).exit_code == 3
    expect read_file("state/main.json") == "damaged"
    expect since.outgoing_calls("MAIL").is_empty()
  })
}

// The sizes on each side of both limits.
table Level | size: Int {
  recovered | 900
  in_margin | 901
  at_budget | 1000
  over      | 1001
}

// With so few names, commits are often seen twice.
type Commit = a | b | c | d | e | f
type Builds = List<(Commit, Level, Bool)> where it.size <= 10

test "the mails match a model of the spec, whenever the relay is down" (builds: Builds)
    with scenarios {
  with_tool(() => {
    since = checkpoint()
    var seen = Set<Commit>(), expected = List<Text>()
    for (commit, level, is_relay_up) in builds {
      if seen.add(commit) {
        is_in_breach = expected.size % 2 == 1
        if not is_in_breach and level.size > 1000 { expected.push("breach {commit.name}") }
        if is_in_breach and level.size <= 1000 - 100 { expected.push("recovery {commit.name}") }
      }

      set_peer("smtp", if is_relay_up { :ok } else { :down }, optional: true)
      exit_code = build(commit.name, level.size).exit_code
      expect exit_code == if inbox(since, "ann") == expected { 0 } else { 1 }
      if is_relay_up {
        expect inbox(since, "ann") == expected and inbox(since, "bob") == expected
      }
    }
  })
}

fn deliveries(since: Checkpoint) -> List<Delivery> {
  Owner.all.flat_map(owner => {
    since.outgoing_calls("MAIL {owner.address()}")
      .map(mail => Delivery { owner: owner.address(), summary: model.summary_of(mail.body) })
  })
}

type Runs = List<(Build, Bool)> where it.size <= 12

test "the mails match the model on two branches, as budgets and owners change" (runs: Runs)
    with scenarios {
  with_tool(() => {
    var expected = Model.new()
    for (next, is_relay_down) in runs {
      outcome = expected.run(next, if is_relay_down { :all_mail(:everyone) } else { :nobody })
      write_file("budgets", expected.config())
      set_peer("smtp", if is_relay_down { :down } else { :ok }, optional: true)

      since = checkpoint()
      result = run_command(arguments(next.commit.name, next.branch.name), input: next.sizes())
      expect model.in_order(deliveries(since)) == outcome.mails
      expect result.exit_code == if outcome.is_mail_waiting { 1 } else { 0 }
    }
  })
}

// Like `inbox`, for a mailbox that hides a second copy of a mail by its Message-ID.
fn inbox_without_copies(since: Checkpoint, owner: Str) -> List<Text> {
  var ids = Set<Text>(), shown = List<Text>()
  for mail in since.outgoing_calls("MAIL {owner}@fw.test") {
    if ids.add(mail.header("message-id")) { shown.push(summary(mail)) }
  }

  shown
}

test "whatever fails, running the commit again gets each mail to each owner" with scenarios {
  with_tool(() => {
    since = checkpoint()
    for (commit, code, boot) in [("c1", 1001, 51), ("c2", 900, 51)] {
      if simulate(() => build(commit, code, boot)).exit_code != 0 {
        expect build(commit, code, boot).exit_code == 0
      }
    }

    expect inbox_without_copies(since, "ann") == ["breach c1", "recovery c2"]
    expect inbox_without_copies(since, "bob") == ["breach c1", "recovery c2"]
    expect inbox_without_copies(since, "cy") == ["breach c1"]
  })
}

test "the mails still alternate if a failed run is never repeated" with scenarios {
  with_tool(() => {
    since = checkpoint()
    first = simulate(() => build("c1", 1001))
    expect build("c2", 900).exit_code == 0
    expect build("c3", 1001).exit_code == 0

    // A run that stopped before it saved anything didn't handle its commit, and sent nothing.
    mails = inbox_without_copies(since, "ann")
    expect mails == ["breach c1", "recovery c2", "breach c3"]
      or (mails == ["breach c3"] and first.exit_code > 1)
  })
}

test "builds that end at the same time send one breach, and all are remembered" with scenarios {
  with_tool(() => {
    since = checkpoint()
    commits = ["c1", "c1", "c2"]
    results = simulate(only: [], () => tasks.map_index(3, at => build(commits[at], 1001)))
    expect results.all(result => result.exit_code == 0)
    expect inbox(since, "ann").size == 1
    for commit in commits {
      expect build(commit, 0).stdout == "{commit} has been seen before\n"
    }
  })
}

test "two commits at once act as if one came after the other" with scenarios {
  with_tool(() => {
    write_file("over", "code 1001\nboot 0\n")
    write_file("under", "code 900\nboot 0\n")
    check_concurrent("{arguments("c1")} over", "{arguments("c2")} under")
  })
}
