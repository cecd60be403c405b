fn with_section(fields: Str) -> Text {
  `{"sender": "ci@fw.test", "sections": {"code": {` + fields + `}}}`
}

fn complaint(input: Str) -> Text {
  _ = parse(input) catch e { return e.message }
  "none"
}

test "reads each section's limits and owners" {
  config = parse(with_section(`"budget": 9, "margin": 9, "owners": ["a@fw.test", "b@fw.test"]`))
  policy = config.sections.get("code") else panic("the section is missing")
  expect config.sender == "ci@fw.test"
  expect policy.limits.value == Limits { budget: 9, margin: 9 }
  expect policy.owners == ["a@fw.test", "b@fw.test"]
}

test "limits that can't work are refused" {
  owners = `"owners": ["a@fw.test"]`
  expect complaint(with_section(`"budget": -1, "margin": 0, ` + owners))
    == "sections.code.budget: can't be negative"
  expect complaint(with_section(`"budget": 9, "margin": 10, ` + owners))
    == "sections.code: the margin is larger than the budget, so the section could never recover"
  expect complaint(with_section(`"budget": 9, ` + owners)) == "sections.code.margin: is needed"
}

test "owners who can't be mailed are refused" {
  limits = `"budget": 9, "margin": 1, `
  expect complaint(with_section(limits + `"owners": []`))
    == "sections.code.owners: needs at least one owner"
  expect complaint(with_section(limits + `"owners": ["a@fw.test", "a@fw.test"]`))
    == "sections.code.owners: lists an owner twice"
  expect complaint(with_section(limits + `"owners": ["a@fw.test\nBcc: x@y.test"]`))
    == "sections.code.owners[0]: must be a mail address"
}

test "a misspelled field is refused" {
  fields = `"budget": 9, "margin": 1, "owners": ["a@fw.test"], "onwers": ["b@fw.test"]`
  expect complaint(with_section(fields)).contains("isn't allowed here")
}

test "a config with no sections is refused" {
  expect complaint(`{"sender": "ci@fw.test", "sections": {}}`) == "needs at least one section"
}
