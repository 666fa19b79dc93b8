// Making a store, opening one, and converting one from an earlier format.
part of store

// Makes a store that holds these orders. It doesn't exist until it has them all.
pub fn create(
  folder: Path,
  capacity: Capacity,
  cache_size: CacheSize,
  take batches: List<Rows> = [],
) -> Store {
  claim if succeeds { result.is_committed() }

  orders = slabs.sort_by_id(batches)
  Store(bulk.write_store(storage.create(folder), capacity, orders), cache_size)
}

// Converts a store in an earlier format, unless it's only open for reading. One in the first format
// has to be open for editing, since a Store doesn't know its pages.
pub fn open(take found: Found, cache_size: CacheSize) -> Store {
  claim if succeeds { result.is_committed() }

  conversion = match take found {
    :first_format(source, folder) => Conversion.of_first_format(source, folder)
    :later_format(files) => {
      store = Store(files, cache_size)
      if not store.needs_conversion() { return store }
      Conversion.of(store)
    }
  }

  Store(conversion.finish(), cache_size)
}

fn Store.new(take files: Storage, cache_size: CacheSize) -> Store {
  entries = files.journal.entries()
  var pages = pager.open(files, cache_size)
  catalog = read_catalog(edit pages)
  var store = Store { pages, catalog }
  for entry in take entries { store.replay(entry) }
  store
}

fn Store.needs_conversion(self) -> Bool {
  @pages.format() != formats.latest and @pages.storage.access is :editing
}

// A store is converted by making it anew, so this is all that's kept of it.
type Conversion { folder: LockedFolder, capacity: Capacity, batches: List<Rows> }

fn Conversion.of(take source: Store) -> Conversion {
  var batches = List<Rows>()
  source.read_orders(orders => batches.push(Rows.of(orders)))
  capacity = source.pages.capacity()
  Conversion { folder: (take source.pages).into_storage().into_folder(), capacity, batches }
}

fn Conversion.of_first_format(
  take source: FirstFormatStore,
  take folder: LockedFolder,
) -> Conversion {
  var batches = List<Rows>(), waiting = List<Order>()
  source.read_orders(more => {
    waiting.extend(more)
    if waiting.size >= slabs.usual_size { batches.push(Rows.of(waiting.take())) }
  })

  batches.push(Rows.of(waiting))

  // As many as were sure to fit was the default, which is now as many as do fit.
  chosen = source.capacity()
  capacity = if chosen == widest_orders_per_page { max_capacity } else { chosen }
  Conversion { folder, capacity, batches }
}

fn Conversion.finish(take self) -> Storage {
  orders = slabs.sort_by_id(take @batches)
  bulk.write_store((take @folder).start_draft(), @capacity, orders)
}
