import system { FakeDisk }
import ./config
import ./sizes

with Fs, Disk, FileInfo, FileControl = FakeDisk.new()

fn breached_branch() -> Branch {
  budgets = config.parse(
    `{"sender": "ci@fw.test", "sections": {"code": {"budget": 9, "margin": 1, "owners": ["a@fw.test"]}}}`
  )
  var branch = Branch.new()
  branch.handle("c1", sizes.parse("code 5\ncode 5 main", ["code"]), budgets)
  branch.handle("c2", sizes.parse("code 9223372036854775807\ncode 7 main", ["code"]), budgets)
  branch
}

test "a branch starts empty, and reads back as it was saved" {
  file = open("state", "fix/uart")
  expect file.load() == Branch.new()
  with StateFile = file { expect StateFile.save(breached_branch()) is :saved }
  expect file.load() == breached_branch()
  expect Fs.files.has("state/fix%2Fuart.json")
}

test "different branches get different files, whatever their names" {
  long = "ß".repeat(200)
  names: List<Text> = ["fix", "Fix", "a/b", "a%2Fb", "..", "../x", long + "a", long + "b"]
  expect Set.of(names.map(name => file_stem(name).lower_ascii())).size == names.size
  for name in names {
    with StateFile = open("state", name) { expect StateFile.save(Branch.new()) is :saved }
  }

  expect io.list_names("state").count(name => name.ends_with(".json")) == names.size
}

test "a damaged file isn't taken for an empty one" {
  good = json.encode(breached_branch())
  file = open("state", "main")
  io.save("state/main.json", each("", "\{\}", good[..40], good.replace(`"breach"`, `"recovery"`)))
  expect file.load() fails Damaged { .. }
}

// A state that was saved and then refused as damaged would stop every later run on its branch.
test "any state reads back as it was saved" (branch: Branch) {
  file = open("state", "main")
  with StateFile = file { expect StateFile.save(branch) is :saved }
  expect file.load() == branch
}
