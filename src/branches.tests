const two_sections = """
  \{"sender": "ci@fw.test", "sections": \{
    "code": \{"budget": 1000, "margin": 100, "owners": ["ann@fw.test"]\},
    "boot": \{"budget": 50, "margin": 5, "owners": ["bob@fw.test"]\}
  \}\}
  """

fn Branch.build(edit self, commit: Str, measured: Str, budgets: Str = two_sections) {
  @handle(commit, sizes.parse(measured, ["code", "boot", "data", "debug"]), config.parse(budgets))
}

test "each section has its own breach, and one with no budget is ignored" {
  var branch = Branch.new()
  branch.build("c1", "code 1001\nboot 50\ndebug 9999")
  expect branch.is_in_breach("code") and not branch.is_in_breach("boot")
  expect branch.sections.keys() == ["code", "boot"]

  branch.build("c2", "code 900\nboot 51")
  expect not branch.is_in_breach("code") and branch.is_in_breach("boot")
}

test "an old commit that's built again changes nothing, whatever its sizes" {
  var branch = Branch.new()
  branch.build("c1", "code 1001\nboot 1")
  branch.build("c2", "code 900\nboot 1")
  before = copy branch
  branch.build(each("c1", "c2"), each("code 1001\nboot 1", "code 5000\nboot 99", ""))
  expect branch == before
}

test "a commit that lacks a size is refused, and can be given again" {
  var branch = Branch.new()
  expect branch.build("c1", "code 1001") fails Unmeasured { section: "boot" }
  expect branch == Branch.new()

  branch.build("c1", "code 1001\nboot 0")
  expect branch.is_in_breach("code")
}

test "a new budget counts from the next commit" {
  var branch = Branch.new()
  branch.build("c1", "code 1001\nboot 1")
  branch.build("c2", "code 1001\nboot 1", two_sections.replace("1000", "1101"))
  expect not branch.is_in_breach("code")
}

test "a section that comes back to the config carries on from its last commit there" {
  without_boot = two_sections.replace(`"boot"`, `"data"`)
  var branch = Branch.new()
  branch.build("c1", "code 1\nboot 40\nboot 10 start")
  branch.build("c2", "code 1\ndata 1\nboot 99\nboot 69 start", without_boot)
  expect branch.section("boot").outbox.is_empty()

  branch.build("c3", "code 1\nboot 60\nboot 30 start")
  [pending] = branch.section("boot").outbox else panic("one mail is due")
  expect pending.notice.previous?.commit == "c1"
  expect pending.notice.grew_most.map(growth => (growth.before, growth.after)) == [(10, 30)]
}
