// A plain model of SPEC.md and NOTES.md, for the tests to compare the program with. It calls none
// of the program's code, so that a slip can't be in both.

pub type BranchName = main | fix
pub type SectionName = code | boot
pub type Owner = ann | bob | cy

// With so few names, commits are often seen twice.
pub type Commit = a | b | c | d | e | f | g | h

pub table Budget | bytes: Int | margin: Int {
  usual          | 100        | 10
  no_margin      | 100        | 0
  lowered        | 90         | 0
  raised         | 110        | 10
}

// The sizes on each side of those limits.
pub table Level | bytes: Int {
  at_90         | 90
  at_91         | 91
  at_100        | 100
  at_101        | 101
  at_111        | 111
}

pub type Team = alone(Owner) | all_but(Owner) | everyone

pub fn Team.has(self, owner: Owner) -> Bool {
  match self {
    :alone(member) => owner == member
    :all_but(outsider) => owner != outsider
    :everyone => true
  }
}

pub fn Owner.address(self) -> Text { "{@name}@fw.test" }

// A change to the config. Only boot is ever taken out, since a config needs a section.
pub type Edit = set_budget(SectionName, Budget) | set_team(SectionName, Team) | toggle_boot

// One run of the command, which may follow a change to the config.
pub data Build { change: Edit?, branch: BranchName, commit: Commit, code: Level, boot: Level }

fn Build.size_of(self, section: SectionName) -> Int {
  match section {
    :code => @code.bytes
    :boot => @boot.bytes
  }
}

// Each section has one symbol, which is 50 bytes smaller than it.
pub fn Build.sizes(self) -> Text {
  SectionName.all
    .map(section => {
      size = @size_of(section)
      "{section.name} {size}\n{section.name} {size - 50} symbol\n"
    })
    .join("")
}

// Whom the relay refuses during a run. If it refuses only breach mails, their recoveries must wait.
pub type Refusal = nobody | all_mail(Team) | breach_mail(Team)

pub fn Refusal.applies(self, owner: Owner, is_breach: Bool) -> Bool {
  match self {
    :nobody => false
    :all_mail(team) => team.has(owner)
    :breach_mail(team) => is_breach and team.has(owner)
  }
}

data Rules { budget: Budget, team: Team }
data Mail { is_breach: Bool, summary: Text, reached: Set<Owner> = Set() }

// One section on one branch. `settled` counts the mails that need no more sending.
data History { builds: List<Build> = [], mails: List<Mail> = [], settled: Int = 0 }

pub type Model {
  rules: List<Rules> = [
    Rules { budget: :usual, team: :all_but(:cy) },
    Rules { budget: :usual, team: :all_but(:ann) },
  ],
  has_boot: Bool = true,
  seen: Set<(BranchName, Commit)> = Set(),
  histories: Map<(BranchName, SectionName), History> = Map(),
}

// The mails that one run gets through, as `in_order` lists them, and whether any is left waiting.
pub data Outcome { mails: List<Delivery>, is_mail_waiting: Bool }
pub data Delivery { owner: Text, summary: Text }

pub fn Model.new() -> Model { Model {} }

fn Model.sections(self) -> List<SectionName> {
  if @has_boot { [:code, :boot] } else { [:code] }
}

fn Rules.owners(self) -> List<Owner> { Owner.all.filter(owner => @team.has(owner)) }

pub fn Model.config(self) -> Text {
  sections = @sections().map(section => {
    rules = @rules[Int(section)]
    owners = rules.owners().map(owner => "\"{owner.address()}\"").join(", ")
    limits = "\"budget\": {rules.budget.bytes}, \"margin\": {rules.budget.margin}"
    "\"{section.name}\": \{{limits}, \"owners\": [{owners}]\}"
  })

  `{"sender": "ci@fw.test", "sections": {` + sections.join(", ") + "\}\}"
}

// Makes the build's change to the config, and returns what its run should do.
pub fn Model.run(edit self, build: Build, refusal: Refusal) -> Outcome {
  match build.change {
    some(:set_budget(section, budget)) => @rules[Int(section)].budget = budget
    some(:set_team(section, team)) => @rules[Int(section)].team = team
    some(:toggle_boot) => @has_boot = not @has_boot
    none => {}
  }

  is_new = @seen.add((build.branch, build.commit))
  var mails = List<Delivery>(), is_mail_waiting = false
  for section in @sections() {
    rules = @rules[Int(section)]
    edit history = @histories.get_or_insert((build.branch, section), History {})
    if is_new { history.add(build, section, rules.budget) }
    mails.append(history.send(rules.owners(), refusal))
    if history.settled < history.mails.size { is_mail_waiting = true }
  }

  Outcome { mails: in_order(mails), is_mail_waiting }
}

fn History.add(edit self, build: Build, section: SectionName, budget: Budget) {
  size = build.size_of(section)
  is_breach = @mails.size % 2 == 0
  is_due = if is_breach { size > budget.bytes } else { size <= budget.bytes - budget.margin }
  if is_due {
    var summary = "{section.name} {if is_breach { "breach" } else { "recovery" }}"
    summary.add("; {build.branch.name}; {build.commit.name}; {size} bytes; {budget.bytes} bytes")
    if @builds.last() is some(previous) {
      was = previous.size_of(section)
      summary.add("; since {previous.commit.name}")
      if is_breach and size > was { summary.add("; +{size - was} {was - 50} {size - 50} symbol") }
    } else {
      summary.add("; {size - 50} symbol")
    }

    @mails.push(Mail { is_breach, summary })
  }

  @builds.push(build)
}

fn History.send(edit self, owners: [Owner], refusal: Refusal) -> List<Delivery> {
  var sent = List<Delivery>()
  for owner in owners {
    for edit mail in @mails[@settled..] {
      if mail.reached.has(owner) { continue }
      if refusal.applies(owner, mail.is_breach) { break }
      _ = mail.reached.add(owner)
      sent.push(Delivery { owner: owner.address(), summary: mail.summary })
    }
  }

  while @mails.get(@settled) is some(mail) and owners.all(owner => mail.reached.has(owner)) {
    @settled += 1
  }

  sent
}

// Groups the mails by owner and section, since only the order within each group is promised.
pub fn in_order(mails: [Delivery]) -> List<Delivery> {
  mails.sorted_by(mail => (mail.owner[..], mail.summary.cut(' ').0))
}

// Reads a real mail's facts from its body, as in "code breach; main; a; 101 bytes; 100 bytes".
pub fn summary_of(body: Str) -> Text {
  kind = if body.contains("over its budget") { "breach" } else { "recovery" }
  var summary = "{body.cut(' ').0} {kind}"
  for line in body.lines() {
    words = line.words().list()
    match words {
      ["Branch:" | "Commit:" | "Size:" | "Budget:", ..] => summary.add("; {words[1..].join(" ")}")
      ["Change:", _, _, "since", commit] => summary.add("; since {commit}")
      else => if words.last() == "symbol" { summary.add("; {words.join(" ")}") }
    }
  }

  summary
}
