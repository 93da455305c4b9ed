import system { FakeDisk }

with Fs, Disk, FileInfo, FileControl = FakeDisk.new()

fn called(word: Str) -> Name { Name.of(word) else panic("not a name") }

fn holds(file: Str, text: Str) -> Bool { Fs.files.get(file) == text.bytes }

test "a name is a letter, then up to 29 letters, digits or hyphens" {
  expect called("Tea-4-2-").file() == "tea-4-2-.chronicle"
  expect Name.of("x".repeat(each(1, 30))) is not none
  expect Name.of("x".repeat(each(0, 31))) is none
  expect Name.of(each("4x", "-x", "../x", "x/y", "x.y", "x_y", "x y", "é", "thé", "x\n")) is none
}

test "every seed's name is one that can be resumed" (seed: Int) {
  name = Name.for_seed(each(seed, Int.min_value()))
  expect Name.of("{name}") == name
}

test "a game may write over its own files, under any name that it has had" {
  var scribes = Scribes.new()
  scribes.save(called("tea"), "one")
  scribes.save(called("coffee"), "two")
  expect holds("tea.chronicle", "one") and scribes.name == called("coffee")

  scribes.save(called("tea"), "three")
  expect holds("tea.chronicle", "three") and holds("coffee.chronicle", "two")
  expect Fs.files.size == 2
}

test "a file that this game hasn't seen is left alone, even if it's empty or just the same" {
  var scribes = Scribes.new()
  scribes.save(called("mine"), "one")
  theirs = each("", "one", "two")
  io.save("tea.chronicle", theirs)
  expect scribes.save(called("tea"), "one") fails NotSaved.another_chronicle
  expect holds("tea.chronicle", theirs) and scribes.name == called("mine")
}

test "of two games that opened one file, the second to write has to wait until it's gone" {
  io.save("tea.chronicle", "start")
  var first = Scribes.new(), second = Scribes.new()
  expect first.open(called("tea")) == second.open(called("tea"))
  first.save(called("tea"), "first")
  expect second.save(called("tea"), "second") fails NotSaved.another_chronicle
  expect holds("tea.chronicle", "first")

  io.remove("tea.chronicle")
  second.save(called("tea"), "second")
  expect first.save(called("tea"), "first") fails NotSaved.another_chronicle
}

test "a folder in the file's place is a failure to write" {
  io.make_folders("tea.chronicle")
  var scribes = Scribes.new()
  expect scribes.save(called("tea"), "one") fails NotSaved.could_not_write
  expect scribes.name is none
}

test "wherever a write fails, the file is whole, and the next write succeeds" {
  var scribes = Scribes.new()
  scribes.save(called("tea"), "old")
  change = each(0..12)
  Fs.failing_changes = [change]
  var has_failed = false
  scribes.save(called("tea"), "new") catch NotSaved.could_not_write { has_failed = true }
  expect holds("tea.chronicle", "new") or (has_failed and holds("tea.chronicle", "old"))
  if change == 11 { expect not Fs.failing_changes.is_empty() }  // So no change was left out.

  Fs.failing_changes = []
  scribes.save(called("tea"), "newer")
  expect holds("tea.chronicle", "newer")
}

test "a write that failed gives no right to another game's file with the same moves" {
  var first = Scribes.new(), second = Scribes.new()
  Fs.free_bytes = 0
  expect first.save(called("tea"), "same") fails NotSaved.could_not_write
  Fs.free_bytes = 1_000_000
  second.save(called("tea"), "same")
  expect first.save(called("tea"), "more") fails NotSaved.another_chronicle
}
