// Keeps other games out of a saved file.
import io
import ./save_problem { Problem, cant }

// This lasts until it's dropped, or the program ends in any way. It's on a file of its own, since
// each save puts a new file in the old one's place.
pub type Lock { _held: io.Lock, path: Path, stat: io.Stat? }

// Follow any link to `file` first, so that two games that reach it by different links meet at the
// same lock.
pub fn Lock.new(file: Path) -> Lock {
  path = lock_path(file)
  Lock { _held: io.lock(path, 0s), path, stat: io.stat(path) } catch e {
    if e.reason is :busy { fail Problem { reason: "it's in use by another game" } }
    fail cant(:make_lock, e)
  }
}

// Says whether this is still the file's lock, in the place where it was taken. A lock that has been
// removed keeps nobody out. One that was moved along with the save is in a new place, however the
// two paths are spelled.
pub fn Lock.has_kept(self, file: Path) -> Bool { @is_at(lock_path(file)) and @is_at(@path) }

fn Lock.is_at(self, path: Path) -> Bool {
  now = io.stat(path) catch e { fail cant(:check_lock, e) }
  now is some(found) and @stat is some(held) and found.is_same_file(held)
}

fn lock_path(file: Path) -> Path { "{file}.lock" }
