import json
import ./model { Build, Delivery, Model, Outcome, Owner, Refusal }
import ./sizes

const budgets = """
  \{"sender": "ci@fw.test", "sections": \{
    "code": \{"budget": 1000, "margin": 100, "owners": ["ann@fw.test", "bob@fw.test"]\}
  \}\}
  """

// Accepts each mail for all but the addresses that it refuses.
type FakeRelay { refuses: List<Text> = [], received: List<(Text, Text)> = [] }

FakeRelay is Mailer {
  fn send(edit self, to: [Email], letter: Letter) -> Mailer.send {
    var receipt = Receipt {}
    for owner in to {
      if @refuses.has(owner) {
        receipt.problems.push("{owner}: refused")
      } else {
        receipt.accepted_for.push(owner)
        @received.push((owner, if is_breach(letter) { "breach" } else { "recovery" }))
      }
    }

    :ok(receipt)
  }
}

fn FakeRelay.inbox(self, owner: Str) -> Text {
  @received.filter(mail => mail.0 == owner).map(mail => mail.1).join(" ")
}

type FakeFile { saved: Branch = Branch.new() }

FakeFile is StateFile {
  fn save(edit self, branch: Branch) -> StateFile.save {
    @saved = branch
    :saved
  }
}

with Mailer = FakeRelay {}, StateFile = FakeFile {}

fn is_breach(letter: Letter) -> Bool { letter.subject.contains("Size breach") }

// Does what one run of the command does, starting from what was last saved.
fn run(commit: Str, size: Int, config_text: Str = budgets) {
  settings = config.parse(config_text)
  var branch = copy StateFile.saved
  branch.handle(commit, sizes.parse("code {size}", ["code"]), settings)
  _ = deliver(edit branch, "main", settings)
}

fn was_breach_accepted_for(owner: Str) -> Bool {
  any Mailer.send(_, letter) returned :ok(receipt) {
    is_breach(letter) and receipt.accepted_for.has(owner)
  }
}

test "the state file records a breach only after its mail was accepted for every owner" {
  Mailer.refuses = each<List<Text>>([], ["ann@fw.test"], ["ann@fw.test", "bob@fw.test"])
  run("c1", 1001)
  Mailer.refuses = []
  run("c1", 1001)

  expect StateFile.saved.section("code").is_breach_recorded
  expect before StateFile.save(branch) {
    if branch.section("code").is_breach_recorded {
      was_breach_accepted_for("ann@fw.test") and was_breach_accepted_for("bob@fw.test")
    }
  }
}

test "a mail is sent only after it has been saved" {
  run("c1", 1001)
  expect Mailer.send.calls.size == 1
  expect before Mailer.send(_, _) {
    any StateFile.save(branch) returned :saved { branch.section("code").outbox.size == 1 }
  }
}

test "nothing is sent if the state can't be saved" {
  StateFile.save.answer_next(each(:failed("full"), :timed_out))
  expect run("c1", 1001) fails NotSaved { .. }
  expect Mailer.send never called
}

test "a send that's interrupted is tried again" {
  Mailer.send.answer_next(each(:timed_out, :canceled, :malformed))
  run("c1", 1001)
  expect not StateFile.saved.section("code").is_breach_recorded

  run("c2", 950)
  expect Mailer.inbox("ann@fw.test") == "breach"
}

test "an owner who's refused holds nobody up, and later gets each mail in order" {
  Mailer.refuses = ["bob@fw.test"]
  run("c1", 1001)
  run("c2", 900)
  run("c3", 1001)
  expect Mailer.inbox("ann@fw.test") == "breach recovery breach"
  expect Mailer.inbox("bob@fw.test") == ""

  Mailer.refuses = []
  run("c3", 1001)
  expect Mailer.inbox(each("ann@fw.test", "bob@fw.test")) == "breach recovery breach"
  expect StateFile.saved.section("code").outbox.is_empty()
}

test "taking a dead address out of the config settles its mail" {
  Mailer.refuses = ["bob@fw.test"]
  run("c1", 1001)
  run("c1", 1001, budgets.replace(`, "bob@fw.test"`, ""))
  expect Mailer.send.calls.size == 1
  expect StateFile.saved.section("code").is_breach_recorded
}

type PickyRelay { refusal: Refusal = :nobody, delivered: List<Delivery> = [] }

PickyRelay is Mailer {
  fn send(edit self, to: [Email], letter: Letter) -> Mailer.send {
    var receipt = Receipt {}
    for address in to {
      owner = Owner.from_name(address.cut('@').0) else panic("only owners are mailed")
      if @refusal.applies(owner, is_breach(letter)) {
        receipt.problems.push("{address}: refused")
      } else {
        receipt.accepted_for.push(address)
        @delivered.push(Delivery { owner: address, summary: model.summary_of(letter.body) })
      }
    }

    :ok(receipt)
  }
}

type Runs = List<(Build, Refusal)> where it.size <= 30

// The relay in main.tests can't refuse just one owner, so that's tried here.
test "the mails match the model, as the config changes and owners are refused" (runs: Runs)
    with Mailer = PickyRelay {} {
  var expected = Model.new(), files = Map<Text, Text>()
  for (build, refusal) in runs {
    outcome = expected.run(build, refusal)
    Mailer.refusal = refusal
    Mailer.delivered = []

    name = build.branch.name
    settings = config.parse(expected.config())
    var branch = Branch.new()
    if files.get(name) is some(saved) { branch = json.decode_saved<Branch>(saved) }
    branch.handle(build.commit.name, sizes.parse(build.sizes(), settings.sections.keys()), settings)
    attempts = deliver(edit branch, name, settings)
    files[name] = json.encode(StateFile.saved)

    expect outcome == Outcome {
      mails: model.in_order(Mailer.delivered),
      is_mail_waiting: attempts.any(attempt => not attempt.receipt.problems.is_empty()),
    }
  }
}
