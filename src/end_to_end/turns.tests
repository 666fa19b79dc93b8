// Runs that want the same store at the same time.
import random
import server/scenarios { HostProcess, check_concurrent, run_command, start_command, wait }
import ../main { ask, count_all, in_use, list_all, put_each, total_all, with_four_orders }

table Concurrent | arguments: Str {
  put            | "db put 5 500 2027-01-05"
  remove         | "db remove 5"
  purge          | "db purge 200 500 2027-01-01 2027-12-31"
  count          | count_all
  total          | total_all
  list           | list_all
}

test "two commands at once act as if one ran after the other" with scenarios {
  first = each(Concurrent.all)
  second = each(Concurrent.all)
  with_four_orders(() => {
    check_concurrent(first.arguments, second.arguments, reads: [count_all, "db check"], busy: [
      "in use",
    ])
  })
}

test "a put that's suspended as it waits doesn't keep later runs out" with scenarios {
  with_four_orders(() => {
    session = start_command("db session")
    wait(1s)
    put = start_command("db put 5 500 2027-01-05")
    wait(1s)
    put.signal(:stop)
    session.close_input()
    expect session.wait_for_exit(1s) == 0

    expect ask(count_all) == "4"
    expect ask("db remove 1") == "removed"
    put.signal(:cont)
    expect put.wait_for_exit(1s) == 0 and ask(count_all) == "4"
  })
}

test "a session that's suspended keeps the store" with scenarios {
  with_four_orders(() => {
    session = start_command("db session")
    put_each(session, 5, 1)
    session.signal(:stop)
    wait(1m)
    expect run_command(each(count_all, "db remove 1")) == in_use
    session.signal(:cont)
    put_each(session, 6, 1)
  })
}

test "no waiting run holds up another past its own 10 s, whenever it's suspended" (seed: u32)
    with scenarios {
  with_four_orders(() => {
    var rng = random.new(seed)
    var waiters = List<(HostProcess, Bool)>()
    var last_began = Clock.monotonic()
    holder = start_command("db session")
    wait(1s)
    for id in 5..6 + rng.below(3) {
      is_put = rng.below(4) > 0
      last_began = Clock.monotonic()
      waiter = start_command(if is_put { "db put {id} 100 2027-01-01" } else { count_all })
      wait(1ms * rng.below(3000))
      waiter.signal(:stop)
      waiters.push((waiter, is_put))
    }

    // The store is free from here on.
    holder.close_input()
    expect holder.wait_for_exit(1s) == 0
    wait(1ms * rng.below(12_000))
    due = max(last_began + 10s, Clock.monotonic()) + 500ms
    later = [start_command("db get 1"), start_command("db remove 2")]
    for run in later { expect run.wait_for_exit(due - Clock.monotonic()) == 0 }

    // Each is then either done or refused.
    var size = 3
    for (waiter, _) in waiters { waiter.signal(:cont) }
    for (waiter, is_put) in waiters {
      code = waiter.wait_for_exit(11s)
      expect code == 0 or (code == 1 and waiter.stderr() == in_use.stderr)
      if is_put and code == 0 { size += 1 }
    }

    expect ask(count_all) == "{size}"
  })
}
