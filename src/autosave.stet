// Saves each change in a task of its own, so that no key waits for the disk.
import tasks
import ./game { Progress }
import ./save_file { SaveFile }
import ./save_problem { Problem }

// After a save, further changes are gathered for this long.
const pause = 100ms

// A save that has taken this long may be held up by the keys, and not by the disk.
const overdue_after = 100ms

const offered = tasks.Notify.new()
const tried = tasks.Notify.new()
pub const status_changed = tasks.Notify.new()

pub type Saving = off | working | failing

pub shared port Autosave = Outbox { offer, next, finish, is_idle, is_overdue, problem }

pub type Outbox {
  latest: Progress,
  // `latest` has changed since the last try began.
  is_waiting: Bool = false,
  saving_since: MonotonicTime? = none,
  // Why the last try failed.
  failure: Problem? = none,
}

pub fn Outbox.new(take saved: Progress) -> Outbox { Outbox { latest: saved } }

// Has this saved soon, if it's a change.
pub fn Outbox.offer(edit self, take progress: Progress) {
  if progress == @latest { return }
  (@latest, @is_waiting) = (progress, true)
  offered.wake_all()
}

fn Outbox.next(edit self, now: MonotonicTime) -> Progress? {
  if not @is_waiting { return none }
  (@is_waiting, @saving_since) = (false, now)
  @latest
}

fn Outbox.finish(edit self, take failure: Problem?) {
  if (failure is none) != (@failure is none) { status_changed.wake_all() }
  (@failure, @saving_since) = (failure, none)
  tried.wake_all()
}

fn Outbox.is_idle(self) -> Bool { not @is_waiting and @saving_since is none }

fn Outbox.is_overdue(self, now: MonotonicTime) -> Bool {
  @saving_since is some(since) and now - since > overdue_after
}

pub fn Outbox.problem(self) -> Problem? { @failure }

pub fn status() -> Saving {
  if Autosave.problem() is none { :working } else { :failing }
}

// Saves what's offered, until it's canceled.
pub fn keep_saving(edit file: SaveFile) {
  while offered.wait_for_item(() => Autosave.next(Clock.monotonic())) is :ok(progress) {
    Autosave.finish(try_to_save(edit file, progress))
    _ = tasks.sleep(pause)
  }
}

// A save takes a turn for each of its many calls on files, and a flood of keys leaves it few. This
// gives one that's overdue a moment, which is too short to feel if the disk is at fault.
pub fn make_way() {
  _ = tried.wait_until(1ms, () => not Autosave.is_overdue(Clock.monotonic()))
}

// Returns once every change so far has been tried.
pub fn wait_until_idle() { _ = tried.wait_until(() => Autosave.is_idle()) }

// Makes the last try, if anything is unsaved. Call it once `keep_saving` has returned.
pub fn save_on_leaving(edit file: SaveFile, progress: Progress) {
  Autosave.offer(progress)
  if Autosave.is_idle() and Autosave.problem() is none { return }
  Autosave.finish(try_to_save(edit file, progress))
}

fn try_to_save(edit file: SaveFile, progress: Progress) -> Problem? {
  file.save(progress) catch problem { return problem }
  none
}
