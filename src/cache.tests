fn page_for(id: PageId) -> Page { :spare([id]) }

test "a cache holds what was added until it hands it back, and no more than its limit" (
  ids: List<u8>,
) {
  limit = each(1, 3, 20)
  var cache = Cache(limit), held = Set<PageId>()
  for id in ids {
    found = cache.find(id)
    expect (found is not none) == held.has(id)
    at = found else {
      (added_at, evicted) = cache.add(id, page_for(id))
      if evicted is some(frame) {
        expect held.size == limit
          and held.swap_remove(frame.id)
          and frame.page == page_for(frame.id)
      }

      _ = held.add(id)
      expect cache.find(id) == added_at
      continue
    }

    expect cache.frame(at).page == page_for(id)
  }

  expect cache.frames.size == held.size <= limit
}

test "a page that's often used outlasts those that are used once" {
  var cache = Cache(4), misses = 0
  for id in 1..100 {
    if cache.find(0) is none {
      misses += 1
      _ = cache.add(0, page_for(0))
    }

    _ = cache.add(id, page_for(id))
  }

  expect misses <= 2
}
