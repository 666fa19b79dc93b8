// Makes a store's edits durable, by an entry in the log or by a checkpoint, and redoes the log.
part of store

// A checkpoint is due once the log is this long, or would take this many steps to replay.
const max_log_bytes = 32 << 20
const max_log_steps = 1 << 18

// An entry in the journal's log is a list of these. Redoing them changes the same pages again.
type Action = put(Order) | remove(id: Int) | rebuild(steps: Size) | purge(Rectangle)
Action is Bytes

claim every actions: List<Action> {
  bytes.try_decode<List<Action>>(bytes.encode(actions)) == actions
}

pub fn Store.commit(edit self) {
  // All that has changed goes in one commit of the journal.
  claim Journal.log.calls.size + Journal.seal.calls.size <= 1
  claim before Journal.write(_, _) { not Journal.seal called and not Journal.log called }
  claim if succeeds and old @uncommitted.size > 0 {
    Journal.log(_, _) returned _ or Journal.seal(_) returned _
  }

  // A purge isn't left for a later run to redo, if that would take long.
  claim if (old self).has_long_purge() { Journal.log never called }

  // An entry holds every action that's waiting, and none is left afterward.
  claim before Journal.log(_, entry) { entry == bytes.encode(old @uncommitted) }
  claim if succeeds { @is_committed() }

  if @uncommitted.is_empty() { return }

  // Once changes have overflowed the cache, a reader couldn't be expected to replay them in memory.
  if @pages.storage.journal.has_pages() or @has_long_purge() {
    @checkpoint()
  } else {
    @pages.log(bytes.encode(@uncommitted))
  }

  @uncommitted.clear()
}

// A purge's entry is short, but could take any number of steps to redo.
fn Store.has_long_purge(self) -> Bool {
  @steps_since_checkpoint >= max_log_steps and @uncommitted.any(action => action is :purge(_))
}

fn Store.replay(edit self, entry: [u8]) {
  claim if succeeds { @is_committed() }

  actions = bytes.try_decode<List<Action>>(entry)
    else fail Damaged { problem: "a commit in its journal can't be understood" }
  for action in actions {
    match action {
      :put(order) => _ = @put(order)
      :remove(id) => _ = @remove(id)
      :rebuild(steps) => @advance_rebuild(steps)
      :purge(area) => _ = @purge(area)
    }
  }

  @uncommitted.clear()
}

// These two may only follow a commit. If they fail, that commit still stands.
pub fn Store.checkpoint_if_due(edit self) {
  proved require @is_committed()

  claim @is_committed()

  // So the log that a later run may have to redo is never much longer than this.
  claim if succeeds {
    @pages.storage.journal.log_size() < max_log_bytes and @steps_since_checkpoint < max_log_steps
  }

  if @pages.storage.journal.log_size() >= max_log_bytes
      or @steps_since_checkpoint >= max_log_steps {
    @checkpoint()
  }
}

pub fn Store.close(take self) {
  proved require @is_committed()

  if not @pages.storage.journal.is_empty() { @checkpoint() }
}

fn Store.checkpoint(edit self) {
  claim before Pager.checkpoint(_) { Store.write_catalog(_) returned _ }
  claim if succeeds {
    @pages.storage.journal.log_size() == 0 and @steps_since_checkpoint == 0
  }

  @write_catalog()
  @pages.checkpoint()
  @steps_since_checkpoint = 0
}
