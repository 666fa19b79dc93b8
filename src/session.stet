// Answers requests from standard input, a line for each, and rebuilds while none is waiting.
//
// The requests that arrive together share a commit, and none is answered before it's durable.
import io
import tasks
import ./requests { Request, parse_lines }
import ./store { Store }

// How long to wait for a request before doing some more of a rebuild.
const idle_after = 1ms

type Input = arrived(List<u8>) | idle | ended

// Returns whether every line was a valid request.
pub fn run(edit store: Store) -> Bool {
  claim if succeeds { store.is_committed() }

  var unfinished_line = List<u8>(), were_all_valid = true
  loop {
    match next_input(wait: if store.is_rebuilding() { idle_after } else { forever }) {
      :idle => requests.rebuild(edit store, requests.steps_per_commit)
      :arrived(chunk) => {
        (before, after) = chunk.cut_last('\n')
        unfinished_line.extend(before)
        lines = replace(edit unfinished_line, copy after else continue)
        if not respond(edit store, parse_lines(lines)) { were_all_valid = false }
      }
      :ended => {
        // The writer may have died partway through the line, and "remove 12" is not "remove 123".
        last = parse_lines(unfinished_line)
          .map(request => if request.is_edit() { Request.invalid(:cut_short) } else { request })
        return respond(edit store, last) and were_all_valid
      }
    }
  }
}

fn next_input(wait: Duration) -> Input {
  claim if succeeds and result is :idle { wait != forever }

  chunk = tasks.limit_waits(wait, () => io.read_stdin_chunk()) catch e {
    if wait != forever and e.reason is :busy | :canceled { return :idle }
    fail e
  }

  :arrived(chunk else return :ended)
}

// Returns whether all the requests were valid.
fn respond(edit store: Store, batch: [Request]) -> Bool {
  claim if succeeds { Store.checkpoint_if_due(_) returned _ }

  io.write_stdout(requests.answer_all(edit store, batch))
  store.checkpoint_if_due()
  not batch.any(request => request is :invalid(_))
}
