// These tests run the real main on a simulated machine. Those of each further subject are in
// end_to_end/, and share the helpers here.
import server/scenarios {
  CommandResult, HostProcess, check_all_or_nothing, read_file_bytes, run_command, start_command,
  wait, write_file,
}
import ./helpers { log_start }

pub const count_all = "db count 0 1000 2027-01-01 2027-12-31"
pub const total_all = "db total 0 1000 2027-01-01 2027-12-31"
pub const list_all = "db list 0 1000 2027-01-01 2027-12-31 0 1000"
pub const all_orders = "{Int.min_value()} {Int.max_value()} 0001-01-01 9999-12-31"

pub const january = "-500 3000 2027-01-01 2027-01-31"

// The journal's head has a random salt, and the page file may lag behind the journal.
pub const store_files: List<Text> = ["db/journal", "db/pages", "db/pages.new"]

pub const in_use = CommandResult { exit_code: 1, stderr: "rangetree: db: the store is in use\n" }

pub fn with_tool(scene: fn()) { scenarios.run(main, autostart: false, scene) }

// Runs a command that has to succeed, and returns its answer.
pub fn ask(arguments: Str) -> Text {
  ran = run_command(arguments)
  expect ran.exit_code == 0 and ran.stderr == ""
  ran.stdout.trim()
}

pub fn expect_damage(arguments: Str) {
  ran = run_command(arguments)
  expect ran.exit_code == 3 and ran.stdout == "" and ran.stderr.contains("damaged")
}

// Sends all the requests to one session, and expects each one's answer.
pub fn expect_session(exchanges: [(Text, Text)], exit_code: Int = 0) {
  ran = run_command("shop session", input: exchanges.map(((line, _)) => "{line}\n").join(""))
  expect ran.stdout == exchanges.map(((_, answer)) => "{answer}\n").join("")
  expect ran.exit_code == exit_code
}

// Gives a session new orders that `count_all` counts, and waits for each answer.
pub fn put_each(session: HostProcess, first_id: Int, count: Size) {
  for id in first_id..first_id + count {
    answers = session.stdout()
    session.type_text("put {id} 100 2027-01-01\n")
    wait(1s)
    expect session.stdout() == "{answers}added\n"
  }
}

pub fn read_pages(folder: Str) -> List<u8> {
  read_file_bytes("{folder}/pages") else panic("there's a page file")
}

// Order 1 costs 100, order 2 costs 200, and so on.
pub fn order_lines(count: Size) -> Text {
  List.filled_by(count, n => "{n + 1} {(n + 1) * 100} 2027-01-0{n % 9 + 1}\n").join("")
}

// Makes a store whose one bucket is full.
pub fn with_four_orders(scene: fn()) {
  with_tool(() => {
    write_file("orders", order_lines(4))
    _ = ask("db create orders --page-orders 4")
    scene()
  })
}

// Makes a store in which the root has just become lopsided, and is being rebuilt. That takes more
// steps than one edit does.
pub fn with_rebuild(scene: fn()) {
  with_tool(() => {
    write_file("orders", order_lines(32))
    _ = ask("db create orders --page-orders 4")
    for id in [1, 5, 9, 13, 2, 6, 10, 14, 3, 11, 7] { _ = ask("db remove {id}") }
    expect ask("db status") == "orders=21 rebuild=copying branch=21 behind=0"
    expect ask("db rebuild 10") == "orders=21 rebuild=building branch=21 behind=0"
    scene()
  })
}

// Makes a store with a refund, prices that tie, and an order just past each side of `january`.
pub fn with_shop(scene: fn()) {
  orders = """
    1 1999 2027-01-05
    2 4500 2027-02-14
    3 -500 2027-01-31
    10 1999 2027-01-01
    9 1999 2027-01-20
    -4 1999 2027-01-31
    5 0 2027-01-15
    6 3000 2027-01-10
    7 3001 2027-01-10
    8 2500 2026-12-31
    11 2500 2027-02-01
    12 -501 2027-01-12
    """
  with_tool(() => {
    write_file("orders.txt", "{orders}\n")
    expect run_command("shop create orders.txt --page-orders 4") == CommandResult {}
    scene()
  })
}

test "orders can be put, replaced, counted and removed" with scenarios {
  with_four_orders(() => {
    expect ask("db put 5 -250 2026-12-31") == "added"
    expect ask("db put 2 999 2027-01-02") == "replaced"
    expect ask("db get 5") == "5 -250 2026-12-31"
    expect ask("db count 100 400 2027-01-01 2027-01-03") == "2"
    expect ask("db scan 100 400 2027-01-01 2027-01-03") == "2"
    expect ask("db count 400 100 2027-01-01 2027-01-03") == "0"
    expect ask("db remove 1") == "removed" and ask("db remove 1") == "missing"
    expect ask("db get 1") == "missing"
    expect ask("db check").starts_with("ok orders=4 ")
  })
}

test "edits and counts carry on from one run to the next" with scenarios {
  with_tool(() => {
    write_file("orders.txt", "1 1999 2027-01-05\n2 4500 2027-02-14\n3 -500 2027-01-31\n")
    expect run_command("shop create orders.txt") == CommandResult {}

    puts = List.filled_by(9, n => "put {n + 11} {n + 11}00 2027-01-{n + 11}\n").join("")
    rest = "remove 1\nput 2 1500 2027-01-31\ncount -500 1500 2027-01-12 2027-01-31\nstatus\n"
    expect run_command("shop session", input: puts + rest) == CommandResult {
      stdout: "added\n".repeat(9) + "removed\nreplaced\n6\norders=11 rebuild=none\n",
    }

    expect ask("shop put 20 1500 2027-01-12") == "added"
    expect ask("shop count 0 1500 2027-01-12 2027-01-31") == "6"
    expect run_command("shop create orders.txt")
      == CommandResult { exit_code: 1, stderr: "rangetree: shop: there's a store there already\n" }

    write_file("shop/journal", "")
    for request in ["count 0 1500 2027-01-12 2027-01-31", "put 21 100 2027-01-01"] {
      expect_damage("shop {request}")
    }
  })
}

test "an edit or a session that ends normally leaves no log to redo" with scenarios {
  with_four_orders(() => {
    ran = if each(true, false) {
      run_command("db remove 1")
    } else {
      run_command("db session", input: "remove 1\n")
    }

    expect ran == CommandResult { stdout: "removed\n" }
    expect read_file_bytes("db/journal")?.size == log_start and ask(count_all) == "3"
  })
}

test "each kind of failure has its own exit code" with scenarios {
  with_four_orders(() => {
    expect run_command("other get 1")
      == CommandResult { exit_code: 1, stderr: "rangetree: other: there's no store there\n" }
    expect run_command("db create")
      == CommandResult { exit_code: 1, stderr: "rangetree: db: there's a store there already\n" }
    expect run_command("db put 1 100 2027-02-30").exit_code == 2
    expect run_command("db/pages/inner create").exit_code == 4
  })
}

test "whatever fails, an edit is in every tree or in none" with scenarios {
  with_four_orders(
    () => check_all_or_nothing(
      each("db put 5 500 2027-01-05", "db put 1 2000 2027-01-05", "db remove 2"),
      reads: [count_all, total_all, list_all, "db check"],
      ignored_files: store_files,
    )
  )
}

test "a store can begin empty, or with the orders on standard input" with scenarios {
  with_tool(() => {
    _ = ask("empty create")
    expect ask("empty check") == "ok orders=0 depth=0 pages=2 spare=0"
    expect run_command("db create -", input: "2 5 2027-01-01\r\n\n1 5 2027-01-02")
      == CommandResult {}
    expect ask(count_all) == "2"
  })
}

test "a bad list of orders makes no store" with scenarios {
  with_tool(() => {
    expect run_command("db create -", input: "1 5 2027-01-01\n2 5.50 2027-01-01\n")
      == CommandResult { exit_code: 1, stderr: "rangetree: line 2: expected ID PRICE DATE\n" }
    expect run_command("db create -", input: "1 5 2027-01-01\n1 6 2027-01-01\n")
      == CommandResult { exit_code: 1, stderr: "rangetree: two orders have the id 1\n" }
    expect run_command("db check").exit_code == 1
  })
}

test "whatever fails, a new store has all of its orders or doesn't exist" with scenarios {
  with_tool(() => {
    write_file("orders", order_lines(6))
    check_all_or_nothing(
      "--cache-pages 3 db create orders --page-orders 4",
      reads: [count_all, "db check"],
      ignored_files: store_files,
    )
  })
}

test "a rebuild carries on from one run to the next" with scenarios {
  with_rebuild(() => {
    expect ask("db rebuild 1") == "orders=21 rebuild=building branch=21 behind=0"
    expect ask("db put 1 100 2027-01-01") == "added"
    expect ask("db status") == "orders=22 rebuild=building branch=22 behind=1"
    expect ask(count_all) == "3"
    expect ask("db rebuild") == "orders=22 rebuild=none"
    expect ask(count_all) == "3" and ask("db check").starts_with("ok orders=22 depth=3 ")
  })
}

test "whatever fails, the old branch or its whole replacement is in use" with scenarios {
  with_rebuild(
    () => check_all_or_nothing(
      "--cache-pages 8 db rebuild",
      reads: [count_all, "db status", "db check"],
      ignored_files: store_files,
    )
  )
}

test "a session answers each line in order, and carries on after a bad one" with scenarios {
  input = """
    put 5 500 2027-01-05
    count 200 500 2027-01-01 2027-01-31

    remove 2
    scan 200 500 2027-01-01 2027-01-31
    put 6 600
    remove two
    count 1 2 2027-01-01 2027-13-01
    rebuild -1
    status now
    drop
    get 5
    rebuild 3
    check
    """
  expected = """
    added
    4
    removed
    3
    error: expected ID PRICE DATE
    error: expected ID
    error: expected LOW HIGH FIRST LAST
    error: expected a number of steps, or nothing
    error: expected nothing more
    error: expected put, remove, purge, get, count, total, list, scan, status, rebuild or check
    5 500 2027-01-05
    orders=4 rebuild=none
    ok orders=4 depth=1 pages=9 spare=2
    """
  with_four_orders(() => {
    expect run_command("db session", input: input) == CommandResult {
      exit_code: 1,
      stdout: "{expected}\n",
      stderr: "rangetree: some requests were invalid\n",
    }
  })
}

test "an edit on a line that was cut short is refused" with scenarios {
  with_four_orders(() => {
    line = each("remove 1", "purge 0 1000 2027-01-01 2027-12-31")
    expect run_command("db session", input: line).stdout
      == "error: an edit has to end with a newline\n"
    expect ask(count_all) == "4"
  })
}

test "a session joins a line that comes in pieces, and keeps other runs out" with scenarios {
  with_four_orders(() => {
    process = start_command("db session")
    for piece in ["rem", "ove", " 1\r\nget", " 2\n"] {
      process.type_text(piece)
      wait(1s)
    }

    expect process.stdout() == "removed\n2 200 2027-01-02\n"
    expect run_command(count_all) == in_use
    process.signal(:kill)
    expect ask(count_all) == "3"
  })
}

test "an idle session finishes a rebuild, and saves it" with scenarios {
  with_rebuild(() => {
    process = start_command("db session")
    wait(1s)
    process.signal(:kill)
    expect ask("db status") == "orders=21 rebuild=none"
  })
}

// The first edit arrives during a rebuild, and the session switches branches before the second.
const edits_around_switch: List<Text> = [
  "put 1 100 2027-01-01",
  "put 4 5000 2027-01-04",
  "remove 8",
]

// What `count_all` and the number of orders should be, before those edits and after each.
const states_around_switch = [(2, 21), (3, 22), (2, 22), (1, 21)]

test "whatever fails in a session, each answered edit is kept and no page leaks" with scenarios {
  cache_pages = each(40, 1000)  // With the larger, each commit is just an entry in the log.
  with_rebuild(() => {
    answered = simulate(() => {
      process = start_command("--cache-pages {cache_pages} db session")
      for line in edits_around_switch {
        process.type_text("{line}\n")
        wait(1s)
      }

      process.close_input()
      _ = process.wait_for_exit(1h)
      process.stdout().count("\n")
    })

    // If a commit's sync fails, and so does cutting it off, it reads back until a power cut.
    may_vanish = scenarios.main_host().edit_disk(disk => disk.has_lost_writes())
    seen = ask(count_all)
    expect states_around_switch[answered..].any(((counted, _)) => seen == "{counted}")
    expect ask("db check").starts_with("ok ")

    status = ask("db rebuild")
    count = ask(count_all)
    expect (count == seen or may_vanish) and ask("db check").starts_with("ok ")
    expect states_around_switch[answered..].any(((counted, size)) => {
      count == "{counted}" and status == "orders={size} rebuild=none"
    })
  })
}

test "a store is made from loosely spaced lines, and a session reads such lines too"
    with scenarios {
  with_tool(() => {
    orders = "1 1999 2027-01-05\r\n\n2\t4500  2027-02-14\n-3 -500 2028-02-29\n"
      + "4 1999 2027-01-05\n5 0 2026-12-31"
    expect run_command("shop create - --page-orders 4", input: orders) == CommandResult {}

    input =
      "get -3\n\ndrop 1\nput 6 600\nput 6 600 2027-02-29\nremove one\nrebuild -1\nstatus now\n"
        + "put 4 1999 2027-01-05\ncount -500 4500 2026-12-31 2028-02-29\r\nremove 1"
    expected = """
      -3 -500 2028-02-29
      error: expected put, remove, purge, get, count, total, list, scan, status, rebuild or check
      error: expected ID PRICE DATE
      error: expected ID PRICE DATE
      error: expected ID
      error: expected a number of steps, or nothing
      error: expected nothing more
      replaced
      5
      error: an edit has to end with a newline
      """
    ran = run_command("shop session", input: input)
    expect ran.exit_code == 1 and ran.stdout == "{expected}\n"
    expect ask("shop remove 1") == "removed"

    puts: List<(Text, Text)> = List.filled_by(12, n => {
      ("put {10 + n} {5000 + 100 * n} 2027-03-0{n % 3 + 1}", "added")
    })

    expect_session(puts + [("total 4500 5800 2027-02-14 2027-03-02", "orders=7 sum=36600")])
    expect ask("shop rebuild") == "orders=16 rebuild=none"
  })
}

test "a bad line's number counts blank lines, and an order can't be given twice" with scenarios {
  with_tool(() => {
    write_file("orders.txt", "1 1999 2027-01-05\n\n2 45.00 2027-02-14\n3 100 2027-02-15\n")
    expect run_command("shop create orders.txt")
      == CommandResult { exit_code: 1, stderr: "rangetree: line 3: expected ID PRICE DATE\n" }

    twice = "7 100 2027-01-01\n8 200 2027-01-02\n7 100 2027-01-01\n"
    expect run_command("shop create -", input: twice)
      == CommandResult { exit_code: 1, stderr: "rangetree: two orders have the id 7\n" }
    expect run_command("shop status")
      == CommandResult { exit_code: 1, stderr: "rangetree: shop: there's no store there\n" }
  })
}
