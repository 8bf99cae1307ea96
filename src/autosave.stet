// Saves each change in a task of its own, so that no key waits for the disk.
import tasks
import ./game { Progress }
import ./save_file { Problem, SaveFile }

// After a save, further changes are gathered for this long.
const pause = 100ms

const offered = tasks.Notify.new()

// This is woken whenever a save has succeeded or failed.
pub const tried = tasks.Notify.new()

pub type Saving = off | working | failing

pub shared port Autosave = Outbox { offer, next, finish, is_idle, problem }

pub type Outbox {
  latest: Progress,
  // `latest` has changed since the last try began.
  is_waiting: Bool = false,
  is_saving: Bool = false,
  // Why the last try failed.
  failure: Problem? = none,
}

pub fn Outbox.new(take saved: Progress) -> Outbox { Outbox { latest: saved } }

// Has this saved soon, if it's a change.
pub fn Outbox.offer(edit self, take progress: Progress) {
  if progress == @latest { return }
  (@latest, @is_waiting) = (progress, true)
  offered.wake_all()
}

fn Outbox.next(edit self) -> Progress? {
  if not @is_waiting { return none }
  (@is_waiting, @is_saving) = (false, true)
  @latest
}

fn Outbox.finish(edit self, take failure: Problem?) {
  (@failure, @is_saving) = (failure, false)
  tried.wake_all()
}

fn Outbox.is_idle(self) -> Bool { not @is_waiting and not @is_saving }

pub fn Outbox.problem(self) -> Problem? { @failure }

pub fn status() -> Saving {
  if Autosave.problem() is none { :working } else { :failing }
}

// Saves what's offered, until it's canceled.
pub fn keep_saving(edit file: SaveFile) {
  while offered.wait_for_item(() => Autosave.next()) is :ok(progress) {
    Autosave.finish(try_to_save(edit file, progress))
    _ = tasks.sleep(pause)
  }
}

// Makes the last try, if anything is unsaved. Call it once `keep_saving` has returned.
pub fn save_on_leaving(edit file: SaveFile, progress: Progress) {
  Autosave.offer(progress)
  if Autosave.is_idle() and Autosave.problem() is none { return }
  Autosave.finish(try_to_save(edit file, progress))
}

fn try_to_save(edit file: SaveFile, progress: Progress) -> Problem? {
  file.save(progress) catch problem { return problem }
  none
}
