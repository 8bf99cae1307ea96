// The file that progress is kept in. Only this module touches the disk.
import cores
import file_details
import io
import tasks
import ./game { Game, Progress }
import ./save_text { Damage }

pub data Place { folder: Path, file: Path }

// Why the file can't be used. It's reported after the file's name.
pub data Problem { reason: Text }

// Returns the saved progress, or none for a new game. This needs no lock, since a save replaces the
// whole file at once.
pub fn load(file: Path) -> Progress? { parse(try read(file)) }

// Returns none if the file is missing.
fn read(file: Path) -> List<u8>? {
  file_details.open_regular_file(file).read_all() catch e {
    if e.reason is :missing { return none }
    fail Problem { reason: "can't read it: {e.reason}" }
  }
}

fn parse(contents: [u8]) -> Progress? {
  save_text.parse(contents) catch Damage { line_number, reason } {
    fail Problem { reason: "line {line_number}: {reason}" }
  }
}

// This keeps other games out until it's dropped, or the program ends in any way. It's on a file of
// its own, since each save puts a new file in the old one's place.
type Lock { _held: io.Lock, path: Path, stat: io.Stat? }

fn Lock.new(place: Place) -> Lock {
  io.make_folders(place.folder) catch e {
    fail Problem { reason: "can't make its folder: {e.reason}" }
  }

  path: Path = "{place.file}.lock"
  Lock { _held: io.lock(path, 0s), path, stat: io.stat(path) } catch e {
    if e.reason is :busy { fail Problem { reason: "it's in use by another game" } }
    fail Problem { reason: "can't make its lock: {e.reason}" }
  }
}

// A lock whose file has been removed keeps nobody out.
fn Lock.is_in_place(self) -> Bool {
  now = io.stat(@path) catch e { fail Problem { reason: "can't check its lock: {e.reason}" } }
  now is some(found) and @stat is some(held) and found.is_same_file(held)
}

// `contents` is what this game last read or wrote.
pub type SaveFile { place: Place, lock: Lock, contents: List<u8> }

// Takes the file for this game alone, and returns it with the game that it holds.
pub fn open(named: Place) -> (SaveFile, Game) {
  // What can't be read, such as a folder, gets no lock beside it.
  _ = read(named.file)

  // Two games that reach one file by different links have to meet at the same lock.
  file = file_details.resolve_link(named.file) catch e {
    fail Problem { reason: "can't follow its link: {e.reason}" }
  }

  place = Place { ..named, file }
  lock = Lock(place)
  found = read(file)
  var opened = SaveFile { place, lock, contents: found else [] }
  game = if parse(opened.contents) is some(progress) { Game.resume(progress) } else { Game() }

  // It's better to hear now that the file can't be made.
  if found is none { opened.save(game.progress()) }
  (opened, game)
}

pub fn SaveFile.save(edit self, progress: Progress) {
  if not off_core(() => @lock.is_in_place()) { @lock = off_core(() => @lock_again()) }
  @contents = off_core(() => @write(progress))
}

// Lets other tasks run while the disk works. The work is never abandoned, since a save could then
// land after a later one.
fn off_core<R: Owned>(work: concurrent fn() -> R fails Problem) -> R {
  tasks.uncanceled(forever, () => cores.without_blocking(work)) catch cores.Interrupted(_) {
    panic("nothing can cancel it")
  }
}

// Returns what it wrote.
fn SaveFile.write(self, progress: Progress) -> List<u8> {
  // A damaged file is never written over.
  claim before io.save(file, _, _) {
    last read(file) returned was and ((was else []) == @contents or parse(was else []) returned _)
  }

  // The player may have edited the file since.
  found = read(@place.file) else []
  if found != @contents { _ = parse(found) }

  contents = save_text.write(progress).into_bytes()
  io.save(@place.file, contents) catch e { fail Problem { reason: "can't write it: {e.reason}" } }
  contents
}

// Another game may have played while there was no lock, and then the file is left to it.
fn SaveFile.lock_again(self) -> Lock {
  lock = Lock(@place)
  found = read(@place.file) else []
  if not found.is_empty() and found != @contents {
    fail Problem { reason: "another game has saved it since" }
  }

  lock
}
