// Opens, reads and writes the file that progress is kept in, and makes its folders.
import cores
import file_details
import io
import tasks
import ./game { Game, Progress }
import ./save_links { Route }
import ./save_lock { Lock }
import ./save_problem { Problem, cant }
import ./save_text { Damage }

// The save as the player named it, with no link followed.
pub data SaveName { folder: Path, file: Path }

// The save is whatever its name leads to at each save.
pub type SaveFile {
  name: SaveName,
  // This is none while the name leads to a place that this game couldn't take over.
  lock: Lock?,
  // What this game last read or wrote.
  contents: List<u8>,
}

// Returns the saved progress, or none for a new game. This needs no lock, since a save replaces the
// whole file at once.
pub fn load(file: Path) -> Progress? { parse(try read(file)) }

// Takes the file for this game alone, and returns it with the game that it holds.
pub fn open(name: SaveName) -> (SaveFile, Game) {
  // What can't be read, such as a folder, gets no lock beside it.
  _ = read(name.file)

  // A link's folder isn't made at the start, since its drive may just not be mounted.
  route = Route(name.file)
  if route.missing_folder is not none {
    fail Problem { reason: "it leads to a folder that's missing" }
  }

  file = route.follow()
  make_folders(name.folder)
  lock = Lock(file)
  found = read(file)
  var opened = SaveFile { name, lock, contents: found else [] }
  game = if parse(opened.contents) is some(progress) { Game.resume(progress) } else { Game() }

  // It's better to hear now that the file can't be made.
  if found is none { opened.save(game.progress()) }
  (opened, game)
}

pub fn SaveFile.save(edit self, progress: Progress) {
  file = off_core(() => {
    route = Route(@name.file)
    if route.missing_folder is some(folder) { make_folders(folder) }
    route.follow()
  })

  if not off_core(() => @lock is some(lock) and lock.has_kept(file)) {
    // Even if this fails, the old place is given up, so going back there is checked too.
    @lock = none
    @lock = off_core(() => @take_over(file))
  }

  @contents = off_core(() => @write(file, progress))
}

// Another game may have played where this one had no lock, and then the file is left to it.
fn SaveFile.take_over(self, file: Path) -> Lock {
  make_folders(@name.folder)
  lock = Lock(file)
  found = read(file) else []
  if not found.is_empty() and found != @contents {
    fail Problem { reason: "it was changed outside this game" }
  }

  lock
}

// Returns what it wrote.
fn SaveFile.write(self, file: Path, progress: Progress) -> List<u8> {
  // A damaged file is never written over.
  claim before io.save(saved, _, _) {
    last read(saved) returned was and ((was else []) == @contents or parse(was else []) returned _)
  }

  // The player may have edited the file since.
  found = read(file) else []
  if found != @contents { _ = parse(found) }

  contents = save_text.write(progress).into_bytes()
  io.save(file, contents) catch e { fail cant(:write_file, e) }
  contents
}

// Returns none if the file is missing.
fn read(file: Path) -> List<u8>? {
  file_details.open_regular_file(file).read_all() catch e {
    if e.reason is :missing { return none }
    fail cant(:read_file, e)
  }
}

fn parse(contents: [u8]) -> Progress? {
  save_text.parse(contents) catch Damage { line_number, reason } {
    fail Problem { reason: "line {line_number}: {reason}" }
  }
}

fn make_folders(folder: Path) {
  io.make_folders(folder) catch e { fail cant(:make_folder, e) }
}

// Lets other tasks run while the disk works. The work is never abandoned, since a save could then
// land after a later one.
fn off_core<R: Owned>(work: concurrent fn() -> R fails Problem) -> R {
  tasks.uncanceled(forever, () => cores.without_blocking(work)) catch cores.Interrupted(_) {
    panic("nothing can cancel it")
  }
}
