import system { FakeDisk }
import ./helpers { full_list, full_scan, full_total }
import ./samples { Sample }

with Fs, Disk, FileInfo, FileControl = FakeDisk.new()

const sample = Sample.first_killed

fn reopen() -> FirstFormatStore {
  open(io.open("db/pages"), io.open("db/journal")) else panic("it has a commit")
}

test "a store gives its orders, with the edits that are still in its journal" {
  sample.save()
  store = reopen()
  var found = List<Order>()
  store.read_orders(orders => found.extend(orders))
  expect found == sample.orders() and store.size() == 22 and store.capacity() == 4
  for id in 0..34 {
    expect store.get(id) == found.first_where(order => order.id == id)
  }

  expect store.progress() == Progress { phase: :building, weight: 22, behind: 1 }
  expect store.check() == Usage { pages: 104, spare_pages: 0, depth: 3 }
}

test "a store's answers equal a full scan" (low: u8, width: u8, first: u8, length: u8) {
  sample.save()
  area = Rectangle {
    prices: Range { low: Int(low) * 10, high: (Int(low) + width - 20) * 10 },
    days: Range { low: 20_818 + Int(first) % 10, high: 20_820 + Int(length) % 10 },
  }

  expected = full_scan(sample.orders(), area)
  expect reopen().count(area) == expected and reopen().scan(area) == expected
  expect reopen().total(area) == full_total(sample.orders(), area)

  window = Window { skip: each(0, 2, Int.max_value()), limit: each(0, 3, 1000) }
  expect reopen().list(area, window) == full_list(sample.orders(), area, window)
}

test "a torn commit is ignored, and other damage is reported" {
  sample.save()
  Fs.files["db/journal"][block.size + 20] ^= 1
  expect reopen().get(7) is not none and reopen().get(1) is none

  page = each(2, 3, 40)
  Fs.files["db/pages"][page * block.size + 20] ^= 1
  expect reopen().check() fails Damaged { .. }
}

test "a range lies inside, outside or across another" {
  ten_to_twenty = Range { low: 10, high: 20 }
  expect overlap(ten_to_twenty, ten_to_twenty) == :inside
  expect overlap(ten_to_twenty, everything) == :inside
  expect overlap(ten_to_twenty, Range { low: 21, high: 30 }) == :outside
  expect overlap(ten_to_twenty, Range { low: 20, high: 30 }) == :partly
}
