import system { FakeDisk }

with Fs, Disk, FileInfo, FileControl = FakeDisk.new()

const name = "state/orbit/progress"

fn place() -> Place {
  Place { folder: "state/orbit", file: "state/orbit/progress" }
}

fn nudged(amount: i8) -> Progress {
  var game = Game()
  game.apply(:nudge(amount))
  game.progress()
}

fn opened() -> SaveFile { open(place()).0 }

test "a missing or empty file is a new game, and what's saved is there next time" {
  if each(false, true) { Fs.files[name] = [] }
  expect load(place().file) is none and open(place()).1 == Game()
  var file = opened()
  file.save(nudged(1))
  _ = take file
  expect open(place()).1.progress() == nudged(1)
  expect Fs.files.keys().sorted() == [name, "{name}.lock"]
}

test "a second game is refused, even through a link, but can look" {
  var first = opened()
  first.save(nudged(1))
  file_details.make_symlink("state/orbit/progress", "link")
  second = each(place(), Place { folder: ".", file: "link" })
  expect open(second) fails Problem { reason: "it's in use by another game" }
  expect load(second.file) == nudged(1)
}

test "games on two files in one folder don't get in each other's way" {
  _first = opened()
  expect open(Place { ..place(), file: "state/orbit/other" }).1 == Game()
}

test "a file that can't be read or made is refused" {
  Fs.files["plain"] = []
  io.make_folders("folder")
  expect open(Place { folder: ".", file: "folder" }) fails Problem { .. }
  expect open(Place { folder: "plain", file: "plain/progress" }) fails Problem { .. }
  expect Fs.files.keys() == ["plain"]

  Fs.free_bytes = 0
  expect open(place()) fails Problem { .. }
}

test "a damaged file isn't opened, or written over if that happens during play" {
  var file = opened()
  Fs.files[name] = copy "oops".bytes
  expect file.save(nudged(1)) fails Problem { reason: "line 1: expected \"One Table to Orbit\"" }
  _ = take file
  expect open(place()) fails Problem { reason: "line 1: expected \"One Table to Orbit\"" }
  expect Fs.files[name] == "oops".bytes
}

test "a save replaces a sound edit, and brings back a file or folder that was removed" {
  var file = opened()
  match each(0..3) {
    0 => io.save(place().file, save_text.write(nudged(2)))
    1 => io.remove(place().file)
    else => io.remove_tree("state")
  }

  file.save(nudged(1))
  expect load(place().file) == nudged(1) and open(place()) fails Problem { .. }
}

test "if my lock is removed, I don't save over a game that started since" {
  var first = opened()
  io.remove("{place().file}.lock")
  var second = opened()
  expect first.save(nudged(1)) fails Problem { reason: "it's in use by another game" }
  second.save(nudged(2))
  _ = take second
  for _ in 0..2 {
    expect first.save(nudged(1)) fails Problem { reason: "another game has saved it since" }
  }

  expect load(place().file) == nudged(2)
}

test "a power cut at any point leaves the old save or the new, and the new once it's saved" {
  var file = opened()
  file.save(nudged(1))
  Disk.power_loss_after = each(0..8)
  is_saved = {
    file.save(nudged(2))
    true
  } catch _ {
    false
  }

  _ = take file
  Disk.restart(each(0..4))
  progress = open(place()).1.progress()
  expect progress == nudged(2) or not is_saved and progress == nudged(1)
}
