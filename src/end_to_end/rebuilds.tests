// Rebuilds, across runs and whatever fails.
import server/scenarios { check_all_or_nothing, start_command, wait }
import ../main { ask, count_all, store_files, with_rebuild }

test "a rebuild carries on from one run to the next" with scenarios {
  with_rebuild(() => {
    expect ask("db rebuild 1") == "orders=21 rebuild=building branch=21 behind=0"
    expect ask("db put 1 100 2027-01-01") == "added"
    expect ask("db status") == "orders=22 rebuild=building branch=22 behind=1"
    expect ask(count_all) == "3"
    expect ask("db rebuild") == "orders=22 rebuild=none"
    expect ask(count_all) == "3" and ask("db check").starts_with("ok orders=22 depth=3 ")
  })
}

test "an idle session finishes a rebuild, and saves it" with scenarios {
  with_rebuild(() => {
    process = start_command("db session")
    wait(1s)
    process.signal(:kill)
    expect ask("db status") == "orders=21 rebuild=none"
  })
}

test "whatever fails, the old branch or its whole replacement is in use" with scenarios {
  with_rebuild(
    () => check_all_or_nothing(
      "--cache-pages 8 db rebuild",
      reads: [count_all, "db status", "db check"],
      ignored_files: store_files,
    )
  )
}

// The first edit arrives during a rebuild, and the session switches branches before the second.
const edits_around_switch: List<Text> = [
  "put 1 100 2027-01-01",
  "put 4 5000 2027-01-04",
  "remove 8",
]

// What `count_all` and the number of orders should be, before those edits and after each.
const states_around_switch = [(2, 21), (3, 22), (2, 22), (1, 21)]

test "whatever fails in a session, each answered edit is kept and no page leaks" with scenarios {
  cache_pages = each(40, 1000)  // With the larger, each commit is just an entry in the log.
  with_rebuild(() => {
    answered = simulate(() => {
      process = start_command("--cache-pages {cache_pages} db session")
      for line in edits_around_switch {
        process.type_text("{line}\n")
        wait(1s)
      }

      process.close_input()
      _ = process.wait_for_exit(1h)
      process.stdout().count("\n")
    })

    // If a commit's sync fails, and so does cutting it off, it reads back until a power cut.
    may_vanish = scenarios.main_host().edit_disk(disk => disk.has_lost_writes())
    seen = ask(count_all)
    expect states_around_switch[answered..].any(((counted, _)) => seen == "{counted}")
    expect ask("db check").starts_with("ok ")

    status = ask("db rebuild")
    count = ask(count_all)
    expect (count == seen or may_vanish) and ask("db check").starts_with("ok ")
    expect states_around_switch[answered..].any(((counted, size)) => {
      count == "{counted}" and status == "orders={size} rebuild=none"
    })
  })
}
