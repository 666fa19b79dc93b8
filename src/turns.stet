// Runs take turns with a store by its folder's lock, which readers share.
//
// That alone would let overlapping readers keep an editor out. So an editor holds a place in line
// while it waits, and no run tries for the lock until the editors that were ahead of it have left
// the line. A place is a shared lock on one byte of the folder, which nothing can keep an editor
// from taking, and which ends with its process. Readers only look at the places.
import io
import system
import tasks

const place_count = 1 << 61
const look_every = 1ms

// Fails with :busy if this run's turn doesn't come within `wait`.
pub fn lock(folder: io.Folder, wait: Duration, shared: Bool) -> io.Lock {
  deadline = Clock.monotonic() + wait
  place = end_of_line(folder)
  if not shared { set_place(folder, place, :shared) }

  while has_editor(folder, 0, place) {
    if Clock.monotonic() >= deadline or tasks.sleep(look_every) is not :woke {
      fail folder.error("", :busy)
    }
  }

  held = folder.lock(max(deadline - Clock.monotonic(), 0s), shared)
  if not shared { set_place(folder, place, :unlock) }
  held
}

// Returns the place after the last that's taken. The steps grow, since a line that never empties
// keeps moving up.
fn end_of_line(folder: io.Folder) -> Int {
  var end = 0, step = 1
  while step > 0 {
    if has_editor(folder, end + step - 1, place_count) {
      end += step
      step *= 2
    } else {
      step /= 2
    }
  }

  end
}

// Whether another run has any place from `first` up to `end`.
fn has_editor(folder: io.Folder, first: Int, end: Int) -> Bool {
  first < end and match Disk.is_locked(folder.handle, first, end - first) {
    :locked => true
    :unlocked => false
    :failed(reason) => fail folder.error("", reason)
  }
}

// A run that gives up needn't leave its place, since closing the folder does that.
fn set_place(folder: io.Folder, place: Int, mode: system.Lock) {
  if Disk.lock(folder.handle, place, 1, mode) is :failed(reason) { fail folder.error("", reason) }
}
