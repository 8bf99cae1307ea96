import system { FakeDisk }

with Fs, Disk, FileInfo, FileControl = FakeDisk.new()

const usual_file = "state/orbit/progress"

fn usual() -> SaveName {
  SaveName { folder: "state/orbit", file: "state/orbit/progress" }
}

fn nudged(amount: i8) -> Progress {
  var game = Game()
  game.apply(:nudge(amount))
  game.progress()
}

fn opened() -> SaveFile { open(usual()).0 }

test "a missing or empty file is a new game, and what's saved is there next time" {
  if each(false, true) { Fs.files[usual_file] = [] }
  expect load(usual().file) is none and open(usual()).1 == Game()
  var file = opened()
  file.save(nudged(1))
  _ = take file
  expect open(usual()).1.progress() == nudged(1)
  expect Fs.files.keys().sorted() == [usual_file, "{usual_file}.lock"]
}

test "a second game is refused, even through a link, but can look" {
  var first = opened()
  first.save(nudged(1))
  file_details.make_symlink("state/orbit/progress", "link")
  second = each(usual(), SaveName { folder: ".", file: "link" })
  expect open(second) fails Problem { reason: "it's in use by another game" }
  expect load(second.file) == nudged(1)
}

test "games on two files in one folder don't get in each other's way" {
  _first = opened()
  expect open(SaveName { ..usual(), file: "state/orbit/other" }).1 == Game()
}

test "a file that can't be read or made is refused" {
  Fs.files["plain"] = []
  io.make_folders("folder")
  expect open(SaveName { folder: ".", file: "folder" }) fails Problem { .. }
  expect open(SaveName { folder: "plain", file: "plain/progress" }) fails Problem { .. }
  expect Fs.files.keys() == ["plain"]

  Fs.free_bytes = 0
  expect open(usual()) fails Problem { .. }
}

test "a damaged file isn't opened, or written over if that happens during play" {
  var file = opened()
  Fs.files[usual_file] = copy "oops".bytes
  expect file.save(nudged(1)) fails Problem { reason: "line 1: expected \"One Table to Orbit\"" }
  _ = take file
  expect open(usual()) fails Problem { reason: "line 1: expected \"One Table to Orbit\"" }
  expect Fs.files[usual_file] == "oops".bytes
}

test "a save replaces a sound edit, and brings back a file or folder that was removed" {
  var file = opened()
  match each(0..3) {
    0 => io.save(usual().file, save_text.write(nudged(2)))
    1 => io.remove(usual().file)
    else => io.remove_tree("state")
  }

  file.save(nudged(1))
  expect load(usual().file) == nudged(1) and open(usual()) fails Problem { .. }
}

test "a save with no link isn't blamed on one, if its folder is replaced or closed to me" {
  var file = opened()
  file_details.chmod("state", 0)
  expect file.save(nudged(1)) fails Problem { reason: "can't check its lock: access is denied" }
  file_details.chmod("state", 0o700)
  io.remove_tree("state/orbit")
  io.save("state/orbit", "")
  expect file.save(nudged(1)) fails Problem { reason: "can't make its folder: it isn't a folder" }
}

test "if my lock is removed, I don't save over a game that started since" {
  var first = opened()
  io.remove("{usual().file}.lock")
  var second = opened()
  expect first.save(nudged(1)) fails Problem { reason: "it's in use by another game" }
  second.save(nudged(2))
  _ = take second
  for _ in 0..2 {
    expect first.save(nudged(1)) fails Problem { reason: "it was changed outside this game" }
  }

  expect load(usual().file) == nudged(2)
}

test "a file that's moved along with its lock is in a new place, where an edit is left alone" {
  var file = opened()
  io.rename(usual().file, "moved")
  io.rename("{usual().file}.lock", "moved.lock")
  file_details.make_symlink("/here/moved", usual().file)
  io.save("moved", save_text.write(nudged(2)))
  expect file.save(nudged(1)) fails Problem { reason: "it was changed outside this game" }
  io.remove("moved")
  file.save(nudged(1))
  expect load("moved") == nudged(1)
}

test "a link that's spelled another way leads to the same place, where an edit is replaced" {
  io.make_folders("state/orbit")
  file_details.make_symlink("real", usual().file)
  var file = opened()
  io.remove(usual().file)
  file_details.make_symlink("/here/state/orbit/real", usual().file)
  io.save(usual().file, save_text.write(nudged(2)))
  file.save(nudged(1))
  expect load("state/orbit/real") == nudged(1)
}

test "once a save has been refused, moving the other game's file back doesn't get it saved over" {
  var first = opened()
  io.rename(usual().file, "moved")
  file_details.make_symlink("/here/moved", usual().file)
  var second = opened()
  second.save(nudged(2))
  expect first.save(nudged(1)) fails Problem { reason: "it's in use by another game" }
  io.rename("moved", usual().file)
  expect first.save(nudged(1)) fails Problem { reason: "it was changed outside this game" }
  second.save(nudged(3))
  expect load(usual().file) == nudged(3)
}

test "a power cut at any point leaves the old save or the new, and the new once it's saved" {
  var file = opened()
  file.save(nudged(1))
  Disk.power_loss_after = each(0..8)
  is_saved = {
    file.save(nudged(2))
    true
  } catch _ {
    false
  }

  _ = take file
  Disk.restart(each(0..4))
  progress = open(usual()).1.progress()
  expect progress == nudged(2) or not is_saved and progress == nudged(1)
}

// With so few places and players, random steps often meet at the same file.
type Spot = home | beside | synced
type Player = first | second

fn Spot.save_name(self) -> SaveName {
  match self {
    :home => SaveName { folder: "/here", file: "/here/save" }
    :beside => SaveName { folder: "/here", file: "/here/other" }
    :synced => SaveName { folder: "/here/sync", file: "/here/sync/save" }
  }
}

type Change =
  | move(from: Spot, to: Spot)
  | move_and_link(from: Spot, to: Spot)
  | duplicate(from: Spot, to: Spot)
  | link(at: Spot, to: Spot)
  | rewrite(Spot)
  | empty(Spot)
  | remove(Spot)
  | remove_lock(Spot)
  | quit(Player)

// After a change by hand, a player saves. One with no game open starts it on `named`.
data Turn { change: Change, player: Player, named: Spot }

type Entry = missing | link(Spot) | file(List<u8>)
type Playing { named: Spot, file: SaveFile, last_seen: List<u8> }

// A plain model of the disk and of who has which place, beside the real games.
type World {
  entries: Map<Spot, Entry> = Map(),
  holders: Map<Spot, Player> = Map(),
  games: Map<Player, Playing> = Map(),
}

fn World.at(self, spot: Spot) -> Entry { @entries.get(spot) else :missing }

// Returns none if the links form a loop.
fn World.follow(self, named: Spot) -> Spot? {
  var spot = named
  for _ in Spot.all {
    :link(next) = @at(spot) else return spot
    spot = next
  }

  none
}

fn World.contents(self, spot: Spot) -> List<u8> {
  if @at(spot) is :file(contents) { contents } else { [] }
}

fn World.put(edit self, spot: Spot, entry: Entry) {
  io.remove(spot.save_name().file)
  match entry {
    :missing => {}
    :link(to) => file_details.make_symlink(to.save_name().file, spot.save_name().file)
    :file(contents) => io.save(spot.save_name().file, contents)
  }

  @entries[spot] = entry
}

fn bytes_of(progress: Progress) -> List<u8> { save_text.write(progress).into_bytes() }

fn World.change(edit self, change: Change) {
  match change {
    :move(from, to) | :move_and_link(from, to) => if from != to and @at(from) is not :missing {
      io.rename(from.save_name().file, to.save_name().file)
      @entries[to] = @at(from)
      @put(from, if change is :move(_, _) { :missing } else { :link(to) })
    }
    :duplicate(from, to) => @put(to, @at(from))
    :link(at, to) => @put(at, :link(to))
    :rewrite(spot) => @put(spot, :file(bytes_of(nudged(-1))))
    :empty(spot) => @put(spot, :file([]))
    :remove(spot) => @put(spot, :missing)
    :remove_lock(spot) => {
      io.remove("{spot.save_name().file}.lock")
      _ = @holders.swap_remove(spot)
    }
    :quit(player) => {
      _ = @games.swap_remove(player)
      @holders.retain((_, holder) => holder != player)
    }
  }
}

const in_use = "it's in use by another game"

fn World.start(edit self, player: Player, named: Spot) {
  spot = @follow(named) else {
    expect open(named.save_name()) fails Problem { .. }
    return
  }

  if @holders.has(spot) {
    expect open(named.save_name()) fails Problem { reason: in_use }
    return
  }

  if @at(spot) is :missing { @entries[spot] = :file(bytes_of(Game().progress())) }
  @holders[spot] = player
  @games[player] = Playing { named, file: open(named.save_name()).0, last_seen: @contents(spot) }
}

fn World.save(edit self, player: Player, progress: Progress) {
  edit game = @games.get(player) else return
  refusal: Text? = {
    game.file.save(progress)
    none
  } catch problem {
    problem.reason
  }

  (named, last_seen) = (game.named, copy game.last_seen)
  if refusal is none { game.last_seen = bytes_of(progress) }

  // Unless I'm told otherwise, a restart has what I saved.
  expect refusal is not none or load(named.save_name().file) == progress

  spot = @follow(named) else return
  if @holders.get(spot) != player {
    @holders.retain((_, holder) => holder != player)
    if @holders.has(spot) {
      expect refusal == in_use
      return
    }

    if not @contents(spot).is_empty() and @contents(spot) != last_seen {
      expect refusal == "it was changed outside this game"
      return
    }
  }

  expect refusal is none
  @holders[spot] = player
  @entries[spot] = :file(bytes_of(progress))
}

fn World.expect_same_disk(self) {
  for spot in Spot.all {
    file = spot.save_name().file
    match @at(spot) {
      :missing => expect not io.exists(file)
      :link(to) => expect file_details.link_target(file) == to.save_name().file.display().bytes
      :file(contents) => expect io.stat_no_follow(file)?.kind == :file and io.read(file) == contents
    }
  }
}

test "however files are moved and linked, a save goes where its name leads, and harms no other" (
  turns: [Turn; 12],
) {
  io.make_folders("sync")
  var world = World {}
  world.start(:first, :home)
  for at, turn in turns {
    world.change(turn.change)
    if not world.games.has(turn.player) { world.start(turn.player, turn.named) }
    world.save(turn.player, nudged(i8(at + 1)))
    world.expect_same_disk()
  }
}

// Makes drive/games/orbit, and returns each kind of name that leads through links to a file there.
fn each_linked_name() -> SaveName {
  io.make_folders("drive/games/orbit")
  io.make_folders("home")
  top: Path = if each(false, true) { "/here/drive" } else { "../drive" }
  file_details.make_symlink("{top}/games/orbit/real", "home/to_file")
  file_details.make_symlink("{top}/games/orbit", "home/to_folder")
  file_details.make_symlink("{top}/games/", "home/to_games")
  file_details.make_symlink("to_file", "home/to_link")
  file_details.make_symlink("to_folder/real", "home/through_link")
  file_details.make_symlink("home/to_file", "bare")
  each(
    SaveName { folder: "home", file: "home/to_file" },
    SaveName { folder: "home", file: "home/to_link" },
    SaveName { folder: "home", file: "home/through_link" },
    SaveName { folder: "home/to_folder", file: "home/to_folder/real" },
    SaveName { folder: "home/to_games/orbit", file: "home/to_games/orbit/real" },
    SaveName { folder: ".", file: "bare" },
  )
}

test "whatever links lead to my save, and whichever folder is removed, the next save is there" {
  linked = each_linked_name()
  var file = open(linked).0
  removed: Path = each("drive", "drive/games", "drive/games/orbit")
  io.remove_tree(removed)
  file.save(nudged(1))
  expect load(linked.file) == nudged(1) and load("drive/games/orbit/real") == nudged(1)
  expect open(linked) fails Problem { reason: in_use }
}

test "whatever links lead to my save, a missing folder is given as the reason, and isn't made" {
  linked = each_linked_name()
  removed: Path = each("drive", "drive/games", "drive/games/orbit")
  io.remove_tree(removed)

  // Here the link itself is sound, and the folder is one that the name spells out.
  if linked.folder.display() == "home/to_games/orbit" and io.exists("drive/games") {
    expect open(linked).1 == Game() and io.exists("drive/games/orbit/real")
    return
  }

  changes = Fs.changes_tried
  expect open(linked) fails Problem { reason: "it leads to a folder that's missing" }
  expect Fs.changes_tried == changes
}

test "a link into a folder that I may not enter is still blamed on access" {
  linked = each_linked_name()
  file_details.chmod("drive", 0)
  expect open(linked) fails Problem { reason: "can't read it: access is denied" }
}
