// Which branch a store rebuilds, and at what pace. rebuild.stet has the steps themselves.
part of store

// An edit can put a rebuild one step behind, so it takes two to be sure of catching up.
const min_steps_per_edit = 2

// An edit takes this many more for each level by which its path is longer than an even tree's. So
// the deeper a tree has grown, the faster it's mended.
const steps_per_extra_level = 4

// The share of a rebuild that's done by an edit whose path had this many branches.
fn Store.steps_for_edit(self, depth: Int) -> Int {
  even_depth = u64(@size() / least_room(@pages.capacity())).bit_width()
  min_steps_per_edit + steps_per_extra_level * max(depth - even_depth, 0)
}

pub fn Store.is_rebuilding(self) -> Bool { @catalog.rebuild is not none }

pub fn Store.progress(edit self) -> Progress? {
  rebuild = try @catalog.rebuild
  fork = read_fork(edit @pages, rebuild.target)
  Progress {
    phase: match rebuild.phase {
      :copying(_) => :copying
      :building(_) => :building
      :catching_up(_) => :catching_up
    },
    weight: fork.cheap.weight + fork.dear.weight,
    behind: rebuild.to_insert.size() + rebuild.to_remove.size(),
  }
}

// Gives up a rebuild if a higher branch has become due, and starts one if there's none.
fn Store.choose_rebuild(edit self) {
  spec root = old @catalog.root
  spec capacity = (old @pages).capacity()

  // No branch above the one that's being rebuilt needs a rebuild.
  claim every snapshot: Snapshot {
    if succeeds and snapshot.was_read() and @catalog.rebuild is some(rebuild) {
      snapshot.is_clear_above(root.shape, rebuild.target, capacity)
    }
  }

  // If each `heaviest_due` is right, there's a rebuild whenever the root's says that one is due.
  claim every snapshot: Snapshot {
    if succeeds
        and snapshot.was_read()
        and snapshot.all_know_heaviest_due(root, capacity)
        and root.heaviest_due is not none {
      @catalog.rebuild is not none
    }
  }

  // A new one is of a branch that needs it, and if those are right, of the heaviest.
  claim every snapshot: Snapshot {
    if succeeds
        and snapshot.was_read()
        and @catalog.rebuild != old @catalog.rebuild
        and @catalog.rebuild is some(rebuild) {
      snapshot.fork(rebuild.target) is some(fork)
        and needs_rebuild(fork, capacity)
        and if snapshot.all_know_heaviest_due(root, capacity) {
          root.heaviest_due is some(weight) and weight == fork.cheap.weight + fork.dear.weight
        }
    }
  }

  // A rebuild is either left as it was, or has its pages freed.
  claim if succeeds and old @catalog.rebuild is some(rebuild) {
    @catalog.rebuild == rebuild or Rebuild.abandon(rebuild, _) returned _
  }

  if @catalog.rebuild is some(rebuild) {
    if not @catalog.root.is_due_above(edit @pages, rebuild.target) { return }
    rebuild.abandon(edit @pages)
  }

  @catalog.rebuild = @catalog.root.next_to_rebuild(edit @pages).map(target => Rebuild { target })
}

// Takes this many steps of rebuilding, or fewer if no branch is left that's due.
pub fn Store.advance_rebuild(edit self, max_steps: Int) {
  claim Journal.log never called, Journal.seal never called

  // The steps are logged too, so that replaying the log changes the same pages.
  claim if succeeds {
    last Store.take_steps returned taken
      and @uncommitted == old @uncommitted + if taken > 0 { [Action.rebuild(taken)] } else { [] }
  }

  steps = @take_steps(max_steps)
  if steps > 0 { @uncommitted.push(:rebuild(steps)) }
}

// Returns how many it took.
fn Store.take_steps(edit self, max_steps: Int) -> Size {
  claim if succeeds { result == Store.step_rebuild.calls.size }
  claim if succeeds {
    result <= max(max_steps, 0) and (result >= max_steps or not @is_rebuilding())
  }

  claim if succeeds {
    @steps_since_checkpoint == old @steps_since_checkpoint + result
  }

  var steps: Size = 0
  while steps < max_steps and @is_rebuilding() {
    @step_rebuild()
    steps += 1
  }

  steps
}

fn Store.step_rebuild(edit self) {
  // A replacement that's handed over is switched in at once, and the next branch is then chosen.
  claim after Rebuild.step(rebuild, _) returned some(replacement) {
    if succeeds {
      Node.replace_branch(_, _, rebuild.target, replacement) returned _
    }
  }

  claim after Node.replace_branch(_, _, _, _) returned _ {
    if succeeds { Store.choose_rebuild(_) returned _ }
  }

  claim if succeeds { Rebuild.step(_, _) returned _ }
  claim not Node.replace_branch called or Rebuild.step(_, _) returned some(_)

  @steps_since_checkpoint += 1
  edit rebuild = @catalog.rebuild else panic("a rebuild is under way")
  replacement = rebuild.step(edit @pages) else return
  @catalog.root.replace_branch(edit @pages, rebuild.target, replacement)
  @catalog.rebuild = none
  @choose_rebuild()
}
