import system { FakeDisk }

with Fs, Disk, FileInfo, FileControl = FakeDisk.new()

fn called(word: Str) -> Name { Name.of(word) else panic("not a name") }

fn holds(file: Str, text: Str) -> Bool { Fs.files.get(file) == text.bytes }

test "a name is a letter, then up to 29 letters, digits or hyphens" {
  expect called("Tea-4-2-").file() == "tea-4-2-.chronicle"
  expect Name.of("x".repeat(each(1, 30))) is not none
  expect Name.of("x".repeat(each(0, 31))) is none
  expect Name.of(each("4x", "-x", "../x", "x/y", "x.y", "x_y", "x y", "é", "thé", "x\n")) is none
}

test "every seed's name is one that can be resumed" (seed: Int) {
  name = Name.for_seed(each(seed, Int.min_value()))
  expect Name.of("{name}") == name
}

test "a game may write over its own files, under any name that it has had" {
  var scribes = Scribes.new()
  scribes.save(called("tea"), "one")
  scribes.save(called("coffee"), "two")
  expect holds("tea.chronicle", "one") and scribes.name == called("coffee")

  scribes.save(called("tea"), "three")
  expect holds("tea.chronicle", "three") and holds("coffee.chronicle", "two")
  expect Fs.files.size == 2
}

test "a file that this game hasn't seen is left alone, even if it's empty or just the same" {
  var scribes = Scribes.new()
  scribes.save(called("mine"), "one")
  theirs = each("", "one", "two")
  io.save("tea.chronicle", theirs)
  expect scribes.save(called("tea"), "one") fails NotSaved.another_chronicle
  expect holds("tea.chronicle", theirs) and scribes.name == called("mine")
}

test "of two games that opened one file, the second to write has to wait until it's gone" {
  io.save("tea.chronicle", "start")
  var first = Scribes.new(), second = Scribes.new()
  expect first.open(called("tea")) == second.open(called("tea"))
  first.save(called("tea"), "first")
  expect second.save(called("tea"), "second") fails NotSaved.another_chronicle
  expect holds("tea.chronicle", "first")

  io.remove("tea.chronicle")
  second.save(called("tea"), "second")
  expect first.save(called("tea"), "first") fails NotSaved.another_chronicle
}

test "a folder in the file's place is a failure to write" {
  io.make_folders("tea.chronicle")
  var scribes = Scribes.new()
  expect scribes.save(called("tea"), "one") fails NotSaved.could_not_write
  expect scribes.name is none
}

test "wherever a write fails, the file is whole, and the next write succeeds" {
  var scribes = Scribes.new()
  scribes.save(called("tea"), "old")
  change = each(0..12)
  Fs.failing_changes = [change]
  var has_failed = false
  scribes.save(called("tea"), "new") catch NotSaved.could_not_write { has_failed = true }
  expect holds("tea.chronicle", "new") or (has_failed and holds("tea.chronicle", "old"))
  if change == 11 { expect not Fs.failing_changes.is_empty() }  // So no change was left out.

  Fs.failing_changes = []
  scribes.save(called("tea"), "newer")
  expect holds("tea.chronicle", "newer")
}

test "a write that failed gives no right to another game's file with the same moves" {
  var first = Scribes.new(), second = Scribes.new()
  Fs.free_bytes = 0
  expect first.save(called("tea"), "same") fails NotSaved.could_not_write
  Fs.free_bytes = 1_000_000
  second.save(called("tea"), "same")
  expect first.save(called("tea"), "more") fails NotSaved.another_chronicle
}

fn saved_as_tea() -> Scribes {
  var scribes = Scribes.new()
  scribes.save(called("tea"), "old")
  scribes
}

test "a rename removes the file of the latest name, and no other" {
  var scribes = saved_as_tea()
  scribes.save(called("coffee"), "old")
  expect scribes.rename(called("mint"), "new") is none and scribes.name == called("mint")
  expect holds("tea.chronicle", "old") and holds("mint.chronicle", "new") and Fs.files.size == 2

  expect scribes.rename(called("tea"), "newer") is none
  expect holds("tea.chronicle", "newer") and Fs.files.size == 1
}

test "a rename to the game's own name just saves it" {
  var scribes = saved_as_tea()
  contents = each("old", "new")
  expect scribes.rename(called("tea"), contents) is none and holds("tea.chronicle", contents)
}

test "a freed name is another game's to take, even with the same moves" {
  var first = saved_as_tea()
  is_gone_already = each(false, true)
  if is_gone_already { io.remove("tea.chronicle") }
  expect first.rename(called("mint"), "old") is none

  _ = saved_as_tea()
  expect first.save(called("tea"), "new") fails NotSaved.another_chronicle
  expect first.rename(called("tea"), "new") fails NotSaved.another_chronicle
  expect holds("tea.chronicle", "old") and holds("mint.chronicle", "old")
}

test "a rename leaves an old file that another game has changed" {
  var first = saved_as_tea(), second = Scribes.new()
  _ = second.open(called("tea"))
  second.save(called("tea"), "theirs")
  expect first.rename(called("mint"), "new") == called("tea") and first.name == called("mint")
  expect holds("tea.chronicle", "theirs") and holds("mint.chronicle", "new")
}

test "a rename leaves a folder in the old file's place" {
  var scribes = saved_as_tea()
  io.remove("tea.chronicle")
  io.make_folders("tea.chronicle")
  expect scribes.rename(called("mint"), "new") == called("tea") and Fs.is_folder("tea.chronicle")
}

test "an old file that couldn't be removed is still this game's" {
  var scribes = saved_as_tea()
  Fs.denied = ["tea.chronicle"]
  expect scribes.rename(called("mint"), "new") == called("tea")
  Fs.denied = []
  expect scribes.rename(called("tea"), "newer") is none
  expect holds("tea.chronicle", "newer") and Fs.files.size == 1
}

test "whoever plays, a rename removes the old file just if its owner may write it" {
  var scribes = saved_as_tea()
  Fs.ignores_modes = each(false, true)
  (owner, is_writable) = each((0o400, false), (0o500, false), (0o600, true), (0o700, true))
  file_details.chmod("tea.chronicle", owner + each(0..=0o77))
  before = file_details.metadata("tea.chronicle", follow: false)

  left = scribes.rename(called("mint"), "new")
  expect scribes.name == called("mint") and holds("mint.chronicle", "new")
  if is_writable {
    expect left is none and Fs.files.size == 1
  } else {
    expect left == called("tea") and holds("tea.chronicle", "old")
    expect file_details.metadata("tea.chronicle", follow: false) == before
  }
}

test "a rename to a link is refused, so it can't remove the file that the link leads to" {
  var scribes = saved_as_tea()
  scribes.save(called("mint"), "old")
  io.remove("tea.chronicle")
  file_details.make_symlink("mint.chronicle", "tea.chronicle")
  expect scribes.rename(called("tea"), "old") fails NotSaved.could_not_write
  expect holds("mint.chronicle", "old")
}

test "wherever a rename fails, the game has a whole file, and is told truly what's left" {
  var scribes = saved_as_tea()
  change = each(0..20)
  Fs.failing_changes = [change]
  left = scribes.rename(called("mint"), "new") catch NotSaved.could_not_write {
    expect scribes.name == called("tea") and holds("tea.chronicle", "old") and change < 19
    return
  }

  expect scribes.name == called("mint") and holds("mint.chronicle", "new")
  expect left == if Fs.files.has("tea.chronicle") { called("tea") } else { none }
  if change == 19 { expect not Fs.failing_changes.is_empty() }  // So no change was left out.
}
