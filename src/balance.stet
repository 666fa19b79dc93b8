// The rules for a branch's shape: when it has to be rebuilt, and how a new one is divided.
import ./page_format { Capacity }

// How many orders go in a newly built page. That leaves room for a few more before it splits.
pub fn fill(capacity: Capacity) -> Int { capacity - capacity / 8 }

pub spec fn is_lopsided(cheap: Int, dear: Int, capacity: Int) -> Bool {
  4 * max(cheap, dear) > 3 * (cheap + dear) or 2 * (cheap + dear) <= capacity
}

// A branch is due for a rebuild if one side has more than three quarters of its orders, or if they
// would all fit in half a page that holds `capacity` of them.
pub fn is_due(cheap: Size, dear: Size, capacity: Capacity) -> Bool {
  claim result == is_lopsided(cheap, dear, capacity)

  cheap > 3 * dear or dear > 3 * cheap or cheap + dear <= capacity / 2
}

// Returns how many of a new node's orders go on its cheap side, or none if it should be a bucket.
// `room` is how many orders like these fit in a page.
pub fn divide(weight: Size, room: Capacity) -> Size? {
  // A rebuild never makes a bucket that's too large, or a branch that needs another rebuild.
  claim if result is none { weight <= room }
  claim if result is some(cheap) {
    0 < cheap < weight and every least: Capacity {
      if least <= room { not is_due(cheap, weight - cheap, least) }
    }
  }

  if weight <= fill(room) { none } else { weight / 2 }
}
