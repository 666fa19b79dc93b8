// Runs take turns with a store by its folder's lock, which readers share.
//
// That alone would let overlapping readers keep an editor out. So an editor holds a place in line
// while it waits, and no run tries for the lock until the editors that were ahead of it have left
// the line. A place is a shared lock on one byte of the folder, which nothing can keep an editor
// from taking, and which ends with its process. Readers only look at the places.
//
// The byte's offset is when the editor began to wait, by the monotonic clock, which a machine's
// processes share. So others can tell when its time is up, even if it's suspended and can't leave.
import io
import system
import tasks

const look_every = 1ms

// Fails with :busy if this run's turn doesn't come within `wait`, which is the same for every run.
pub fn lock(folder: io.Folder, wait: Duration, shared: Bool) -> io.Lock {
  deadline = Clock.monotonic() + wait
  place = Clock.monotonic_micros()
  if not shared { set_place(folder, place, :shared) }

  // This ends by the deadline, since those ahead began earlier.
  while has_editor(folder, max(Clock.monotonic_micros() - wait.micros(), 0), place) {
    if tasks.sleep(look_every) is not :woke { fail folder.error("", :busy) }
  }

  held = folder.lock(max(deadline - Clock.monotonic(), 0s), shared)
  if not shared { set_place(folder, place, :unlock) }
  held
}

// Whether another run has any place from `first` up to `end`.
fn has_editor(folder: io.Folder, first: Int, end: Int) -> Bool {
  first < end and match Disk.is_locked(folder.handle, first, end - first) {
    :locked => true
    :unlocked => false
    :failed(reason) => fail folder.error("", reason)
  }
}

// A run that gives up needn't leave its place, since closing the folder does that.
fn set_place(folder: io.Folder, place: Int, mode: system.Lock) {
  if Disk.lock(folder.handle, place, 1, mode) is :failed(reason) { fail folder.error("", reason) }
}
