// The file that progress is kept in. Only this module touches the disk.
import cores
import file_details
import io
import system
import tasks
import ./game { Game, Progress }
import ./save_text { Damage }

pub data Place { folder: Path, file: Path }

// Why the file can't be used. It's reported after the file's name.
pub data Problem { reason: Text }

// Returns the saved progress, or none for a new game. This needs no lock, since a save replaces the
// whole file at once.
pub fn load(file: Path) -> Progress? { parse(try read(file)) }

// Returns none if the file is missing.
fn read(file: Path) -> List<u8>? {
  file_details.open_regular_file(file).read_all() catch e {
    if e.reason is :missing { return none }
    fail Problem { reason: "can't read it: {e.reason}" }
  }
}

fn parse(contents: [u8]) -> Progress? {
  save_text.parse(contents) catch Damage { line_number, reason } {
    fail Problem { reason: "line {line_number}: {reason}" }
  }
}

// Returns where the name leads now. Two games that reach one file by different links have to meet
// at the same lock.
fn follow(named: Place, makes_folders: Bool) -> Place {
  found = file_details.metadata(named.file, follow: false) catch e { fail cant_check_lock(e) }
  {
    if missing_linked_folder(named.file) is some(folder) {
      if not makes_folders {
        fail Problem { reason: "it leads to a folder that's missing" }
      }

      make_folders(folder)
    }

    if found?.kind != :link { return named }
    Place { ..named, file: file_details.resolve_link(named.file) }
  } catch io.Error(e) {
    fail Problem { reason: "can't follow its link: {e.reason}" }
  }
}

// Returns the folder that would hold this file, if it's missing and a link leads there.
fn missing_linked_folder(file: Path) -> Path? {
  folder = folder_of(try past_broken_links(file))
  if io.stat(folder) is none { folder } else { none }
}

// If a link on the way to this path leads to nothing, returns the path with its target in its
// place. `resolve_link` can't do that, since it refuses a link into a missing folder. A loop of
// links ends the search, as `stat` fails on it.
fn past_broken_links(path: Path) -> Path? {
  if io.stat(path) is not none { return none }
  next = if io.exists(path) {
    join(folder_of(path), file_details.link_target(path))
  } else {
    join(try past_broken_links(try path.parent()), (try path.name()).bytes)
  }

  past_broken_links(next) else next
}

fn folder_of(path: Path) -> Path { path.parent() else "." }

// The player's own links may lead anywhere.
fn join(folder: Path, rest: [u8]) -> Path {
  text = system.decode_file_name(rest)
  system.any_path(if text.starts_with("/") { text } else { "{folder.display()}/{text}" })
}

fn make_folders(folder: Path) {
  io.make_folders(folder) catch e { fail Problem { reason: "can't make its folder: {e.reason}" } }
}

fn cant_check_lock(e: io.Error) -> Problem {
  Problem { reason: "can't check its lock: {e.reason}" }
}

fn Place.lock_path(self) -> Path { "{@file}.lock" }

// This keeps other games out until it's dropped, or the program ends in any way. It's on a file of
// its own, since each save puts a new file in the old one's place.
type Lock { _held: io.Lock, path: Path, stat: io.Stat? }

fn Lock.new(place: Place) -> Lock {
  make_folders(place.folder)
  path = place.lock_path()
  Lock { _held: io.lock(path, 0s), path, stat: io.stat(path) } catch e {
    if e.reason is :busy { fail Problem { reason: "it's in use by another game" } }
    fail Problem { reason: "can't make its lock: {e.reason}" }
  }
}

// A lock whose file has been removed keeps nobody out. One that was moved along with the save is in
// a new place, however the two paths are spelled.
fn Lock.has_kept(self, place: Place) -> Bool { @is_at(place.lock_path()) and @is_at(@path) }

fn Lock.is_at(self, path: Path) -> Bool {
  now = io.stat(path) catch e { fail cant_check_lock(e) }
  now is some(found) and @stat is some(held) and found.is_same_file(held)
}

// The save is whatever its name leads to at each save.
pub type SaveFile {
  named: Place,
  // This is none while the name leads to a place that this game couldn't take over.
  lock: Lock?,
  // What this game last read or wrote.
  contents: List<u8>,
}

// Takes the file for this game alone, and returns it with the game that it holds.
pub fn open(named: Place) -> (SaveFile, Game) {
  // What can't be read, such as a folder, gets no lock beside it.
  _ = read(named.file)

  // A link's folder may be missing because its drive isn't mounted.
  place = follow(named, makes_folders: false)
  lock = Lock(place)
  found = read(place.file)
  var opened = SaveFile { named, lock, contents: found else [] }
  game = if parse(opened.contents) is some(progress) { Game.resume(progress) } else { Game() }

  // It's better to hear now that the file can't be made.
  if found is none { opened.save(game.progress()) }
  (opened, game)
}

pub fn SaveFile.save(edit self, progress: Progress) {
  place = off_core(() => follow(@named, makes_folders: true))
  if not off_core(() => @lock is some(lock) and lock.has_kept(place)) {
    // Even if this fails, the old place is given up, so going back there is checked too.
    @lock = none
    @lock = off_core(() => @take_over(place))
  }

  @contents = off_core(() => @write(place, progress))
}

// Lets other tasks run while the disk works. The work is never abandoned, since a save could then
// land after a later one.
fn off_core<R: Owned>(work: concurrent fn() -> R fails Problem) -> R {
  tasks.uncanceled(forever, () => cores.without_blocking(work)) catch cores.Interrupted(_) {
    panic("nothing can cancel it")
  }
}

// Returns what it wrote.
fn SaveFile.write(self, place: Place, progress: Progress) -> List<u8> {
  // A damaged file is never written over.
  claim before io.save(file, _, _) {
    last read(file) returned was and ((was else []) == @contents or parse(was else []) returned _)
  }

  // The player may have edited the file since.
  found = read(place.file) else []
  if found != @contents { _ = parse(found) }

  contents = save_text.write(progress).into_bytes()
  io.save(place.file, contents) catch e { fail Problem { reason: "can't write it: {e.reason}" } }
  contents
}

// Another game may have played where this one had no lock, and then the file is left to it.
fn SaveFile.take_over(self, place: Place) -> Lock {
  lock = Lock(place)
  found = read(place.file) else []
  if not found.is_empty() and found != @contents {
    fail Problem { reason: "it was changed outside this game" }
  }

  lock
}
