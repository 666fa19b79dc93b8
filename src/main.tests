// These tests run the real main on a simulated machine. Those of each further subject are in
// end_to_end/, and share the helpers here.
import server/scenarios {
  CommandResult, HostProcess, check_all_or_nothing, read_file_bytes, run_command, start_command,
  wait, write_file,
}
import ./helpers { log_start }

pub const count_all = "db count 0 1000 2027-01-01 2027-12-31"
pub const total_all = "db total 0 1000 2027-01-01 2027-12-31"
pub const list_all = "db list 0 1000 2027-01-01 2027-12-31 0 1000"
const all_orders = "{Int.min_value()} {Int.max_value()} 0001-01-01 9999-12-31"

const january = "-500 3000 2027-01-01 2027-01-31"

// The journal's head has a random salt, and the page file may lag behind the journal.
pub const store_files: List<Text> = ["db/journal", "db/pages", "db/pages.new"]

pub const in_use = CommandResult { exit_code: 1, stderr: "rangetree: db: the store is in use\n" }

pub fn with_tool(scene: fn()) { scenarios.run(main, autostart: false, scene) }

// Runs a command that has to succeed, and returns its answer.
pub fn ask(arguments: Str) -> Text {
  ran = run_command(arguments)
  expect ran.exit_code == 0 and ran.stderr == ""
  ran.stdout.trim()
}

pub fn expect_damage(arguments: Str) {
  ran = run_command(arguments)
  expect ran.exit_code == 3 and ran.stdout == "" and ran.stderr.contains("damaged")
}

// Sends all the requests to one session, and expects each one's answer.
fn expect_session(exchanges: [(Text, Text)], exit_code: Int = 0) {
  ran = run_command("shop session", input: exchanges.map(((line, _)) => "{line}\n").join(""))
  expect ran.stdout == exchanges.map(((_, answer)) => "{answer}\n").join("")
  expect ran.exit_code == exit_code
}

// Gives a session new orders that `count_all` counts, and waits for each answer.
pub fn put_each(session: HostProcess, first_id: Int, count: Size) {
  for id in first_id..first_id + count {
    answers = session.stdout()
    session.type_text("put {id} 100 2027-01-01\n")
    wait(1s)
    expect session.stdout() == "{answers}added\n"
  }
}

pub fn read_pages(folder: Str) -> List<u8> {
  read_file_bytes("{folder}/pages") else panic("there's a page file")
}

// Order 1 costs 100, order 2 costs 200, and so on.
pub fn order_lines(count: Size) -> Text {
  List.filled_by(count, n => "{n + 1} {(n + 1) * 100} 2027-01-0{n % 9 + 1}\n").join("")
}

// Makes a store whose one bucket is full.
pub fn with_four_orders(scene: fn()) {
  with_tool(() => {
    write_file("orders", order_lines(4))
    _ = ask("db create orders --page-orders 4")
    scene()
  })
}

// Makes a store in which the root has just become lopsided, and is being rebuilt. That takes more
// steps than one edit does.
fn with_rebuild(scene: fn()) {
  with_tool(() => {
    write_file("orders", order_lines(32))
    _ = ask("db create orders --page-orders 4")
    for id in [1, 5, 9, 13, 2, 6, 10, 14, 3, 11, 7] { _ = ask("db remove {id}") }
    expect ask("db status") == "orders=21 rebuild=copying branch=21 behind=0"
    expect ask("db rebuild 10") == "orders=21 rebuild=building branch=21 behind=0"
    scene()
  })
}

// Makes a store with a refund, prices that tie, and an order just past each side of `january`.
fn with_shop(scene: fn()) {
  orders = """
    1 1999 2027-01-05
    2 4500 2027-02-14
    3 -500 2027-01-31
    10 1999 2027-01-01
    9 1999 2027-01-20
    -4 1999 2027-01-31
    5 0 2027-01-15
    6 3000 2027-01-10
    7 3001 2027-01-10
    8 2500 2026-12-31
    11 2500 2027-02-01
    12 -501 2027-01-12
    """
  with_tool(() => {
    write_file("orders.txt", "{orders}\n")
    expect run_command("shop create orders.txt --page-orders 4") == CommandResult {}
    scene()
  })
}

test "orders can be put, replaced, counted and removed" with scenarios {
  with_four_orders(() => {
    expect ask("db put 5 -250 2026-12-31") == "added"
    expect ask("db put 2 999 2027-01-02") == "replaced"
    expect ask("db get 5") == "5 -250 2026-12-31"
    expect ask("db count 100 400 2027-01-01 2027-01-03") == "2"
    expect ask("db scan 100 400 2027-01-01 2027-01-03") == "2"
    expect ask("db count 400 100 2027-01-01 2027-01-03") == "0"
    expect ask("db remove 1") == "removed" and ask("db remove 1") == "missing"
    expect ask("db get 1") == "missing"
    expect ask("db check").starts_with("ok orders=4 ")
  })
}

test "edits and counts carry on from one run to the next" with scenarios {
  with_tool(() => {
    write_file("orders.txt", "1 1999 2027-01-05\n2 4500 2027-02-14\n3 -500 2027-01-31\n")
    expect run_command("shop create orders.txt") == CommandResult {}

    puts = List.filled_by(9, n => "put {n + 11} {n + 11}00 2027-01-{n + 11}\n").join("")
    rest = "remove 1\nput 2 1500 2027-01-31\ncount -500 1500 2027-01-12 2027-01-31\nstatus\n"
    expect run_command("shop session", input: puts + rest) == CommandResult {
      stdout: "added\n".repeat(9) + "removed\nreplaced\n6\norders=11 rebuild=none\n",
    }

    expect ask("shop put 20 1500 2027-01-12") == "added"
    expect ask("shop count 0 1500 2027-01-12 2027-01-31") == "6"
    expect run_command("shop create orders.txt")
      == CommandResult { exit_code: 1, stderr: "rangetree: shop: there's a store there already\n" }

    write_file("shop/journal", "")
    for request in ["count 0 1500 2027-01-12 2027-01-31", "put 21 100 2027-01-01"] {
      expect_damage("shop {request}")
    }
  })
}

test "an edit or a session that ends normally leaves no log to redo" with scenarios {
  with_four_orders(() => {
    ran = if each(true, false) {
      run_command("db remove 1")
    } else {
      run_command("db session", input: "remove 1\n")
    }

    expect ran == CommandResult { stdout: "removed\n" }
    expect read_file_bytes("db/journal")?.size == log_start and ask(count_all) == "3"
  })
}

test "each kind of failure has its own exit code" with scenarios {
  with_four_orders(() => {
    expect run_command("other get 1")
      == CommandResult { exit_code: 1, stderr: "rangetree: other: there's no store there\n" }
    expect run_command("db create")
      == CommandResult { exit_code: 1, stderr: "rangetree: db: there's a store there already\n" }
    expect run_command("db put 1 100 2027-02-30").exit_code == 2
    expect run_command("db/pages/inner create").exit_code == 4
  })
}

test "whatever fails, an edit is in every tree or in none" with scenarios {
  with_four_orders(
    () => check_all_or_nothing(
      each("db put 5 500 2027-01-05", "db put 1 2000 2027-01-05", "db remove 2"),
      reads: [count_all, total_all, list_all, "db check"],
      ignored_files: store_files,
    )
  )
}

test "a store can begin empty, or with the orders on standard input" with scenarios {
  with_tool(() => {
    _ = ask("empty create")
    expect ask("empty check") == "ok orders=0 depth=0 pages=2 spare=0"
    expect run_command("db create -", input: "2 5 2027-01-01\r\n\n1 5 2027-01-02")
      == CommandResult {}
    expect ask(count_all) == "2"
  })
}

test "a bad list of orders makes no store" with scenarios {
  with_tool(() => {
    expect run_command("db create -", input: "1 5 2027-01-01\n2 5.50 2027-01-01\n")
      == CommandResult { exit_code: 1, stderr: "rangetree: line 2: expected ID PRICE DATE\n" }
    expect run_command("db create -", input: "1 5 2027-01-01\n1 6 2027-01-01\n")
      == CommandResult { exit_code: 1, stderr: "rangetree: two orders have the id 1\n" }
    expect run_command("db check").exit_code == 1
  })
}

test "whatever fails, a new store has all of its orders or doesn't exist" with scenarios {
  with_tool(() => {
    write_file("orders", order_lines(6))
    check_all_or_nothing(
      "--cache-pages 3 db create orders --page-orders 4",
      reads: [count_all, "db check"],
      ignored_files: store_files,
    )
  })
}

test "whatever fails, a purge removes all of its orders or none" with scenarios {
  cache_pages = each(8, 1000)  // With the smaller, pages go to the journal while it's under way.
  with_rebuild(
    () => check_all_or_nothing(
      "--cache-pages {cache_pages} db purge 800 2500 2027-01-04 2027-01-08",
      reads: [count_all, "db list 0 5000 2027-01-01 2027-12-31 0 50", "db status", "db check"],
      ignored_files: store_files,
    )
  )
}

test "a rebuild carries on from one run to the next" with scenarios {
  with_rebuild(() => {
    expect ask("db rebuild 1") == "orders=21 rebuild=building branch=21 behind=0"
    expect ask("db put 1 100 2027-01-01") == "added"
    expect ask("db status") == "orders=22 rebuild=building branch=22 behind=1"
    expect ask(count_all) == "3"
    expect ask("db rebuild") == "orders=22 rebuild=none"
    expect ask(count_all) == "3" and ask("db check").starts_with("ok orders=22 depth=3 ")
  })
}

test "whatever fails, the old branch or its whole replacement is in use" with scenarios {
  with_rebuild(
    () => check_all_or_nothing(
      "--cache-pages 8 db rebuild",
      reads: [count_all, "db status", "db check"],
      ignored_files: store_files,
    )
  )
}

test "a session answers each line in order, and carries on after a bad one" with scenarios {
  input = """
    put 5 500 2027-01-05
    count 200 500 2027-01-01 2027-01-31

    remove 2
    scan 200 500 2027-01-01 2027-01-31
    put 6 600
    remove two
    count 1 2 2027-01-01 2027-13-01
    rebuild -1
    status now
    drop
    get 5
    rebuild 3
    check
    """
  expected = """
    added
    4
    removed
    3
    error: expected ID PRICE DATE
    error: expected ID
    error: expected LOW HIGH FIRST LAST
    error: expected a number of steps, or nothing
    error: expected nothing more
    error: expected put, remove, purge, get, count, total, list, scan, status, rebuild or check
    5 500 2027-01-05
    orders=4 rebuild=none
    ok orders=4 depth=1 pages=9 spare=2
    """
  with_four_orders(() => {
    expect run_command("db session", input: input) == CommandResult {
      exit_code: 1,
      stdout: "{expected}\n",
      stderr: "rangetree: some requests were invalid\n",
    }
  })
}

test "an edit on a line that was cut short is refused" with scenarios {
  with_four_orders(() => {
    line = each("remove 1", "purge 0 1000 2027-01-01 2027-12-31")
    expect run_command("db session", input: line).stdout
      == "error: an edit has to end with a newline\n"
    expect ask(count_all) == "4"
  })
}

test "a session joins a line that comes in pieces, and keeps other runs out" with scenarios {
  with_four_orders(() => {
    process = start_command("db session")
    for piece in ["rem", "ove", " 1\r\nget", " 2\n"] {
      process.type_text(piece)
      wait(1s)
    }

    expect process.stdout() == "removed\n2 200 2027-01-02\n"
    expect run_command(count_all) == in_use
    process.signal(:kill)
    expect ask(count_all) == "3"
  })
}

test "an idle session finishes a rebuild, and saves it" with scenarios {
  with_rebuild(() => {
    process = start_command("db session")
    wait(1s)
    process.signal(:kill)
    expect ask("db status") == "orders=21 rebuild=none"
  })
}

// The first edit arrives during a rebuild, and the session switches branches before the second.
const edits_around_switch: List<Text> = [
  "put 1 100 2027-01-01",
  "put 4 5000 2027-01-04",
  "remove 8",
]

// What `count_all` and the number of orders should be, before those edits and after each.
const states_around_switch = [(2, 21), (3, 22), (2, 22), (1, 21)]

test "whatever fails in a session, each answered edit is kept and no page leaks" with scenarios {
  cache_pages = each(40, 1000)  // With the larger, each commit is just an entry in the log.
  with_rebuild(() => {
    answered = simulate(() => {
      process = start_command("--cache-pages {cache_pages} db session")
      for line in edits_around_switch {
        process.type_text("{line}\n")
        wait(1s)
      }

      process.close_input()
      _ = process.wait_for_exit(1h)
      process.stdout().count("\n")
    })

    // If a commit's sync fails, and so does cutting it off, it reads back until a power cut.
    may_vanish = scenarios.main_host().edit_disk(disk => disk.has_lost_writes())
    seen = ask(count_all)
    expect states_around_switch[answered..].any(((counted, _)) => seen == "{counted}")
    expect ask("db check").starts_with("ok ")

    status = ask("db rebuild")
    count = ask(count_all)
    expect (count == seen or may_vanish) and ask("db check").starts_with("ok ")
    expect states_around_switch[answered..].any(((counted, size)) => {
      count == "{counted}" and status == "orders={size} rebuild=none"
    })
  })
}

test "a list gives a page of orders from the cheapest up, and by id where they tie" with scenarios {
  with_shop(() => {
    expect ask("shop list {january} 1 4")
      == "orders=7; 5 0 2027-01-15; -4 1999 2027-01-31; 1 1999 2027-01-05; 9 1999 2027-01-20"
    expect_session([
      ("list {january} 0 3", "orders=7; 3 -500 2027-01-31; 5 0 2027-01-15; -4 1999 2027-01-31"),
      ("list {january} 3 3", "orders=7; 1 1999 2027-01-05; 9 1999 2027-01-20; 10 1999 2027-01-01"),
      ("list {january} 6 3", "orders=7; 6 3000 2027-01-10"),
      ("list {january} 7 3", "orders=7"),
      ("list {january} 0 0", "orders=7"),
      ("list {january} 9223372036854775807 1000", "orders=7"),
      ("list -500 3000 2027-01-31 2027-01-01 0 10", "orders=0"),
    ])
  })
}

test "a list with a wrong or missing value is refused" with scenarios {
  window = each("0 1001", "0 -1", "-1 5", "9223372036854775808 5", "", "0", "0 5 5", "0 five")
  with_shop(() => {
    ran = run_command("shop list {january} {window}")
    expect ran.exit_code == 2 and ran.stdout == ""
    expect_session(
      exchanges: [
        ("list {january} {window}", "error: expected LOW HIGH FIRST LAST SKIP LIMIT"),
        ("count {january}", "7"),
      ],
      exit_code: 1,
    )
  })
}

test "a total is of the orders that a count finds, and a refund lowers it" with scenarios {
  with_shop(() => {
    expect ask("shop total {january}") == "orders=7 sum=10496"
    expect_session([
      ("total -501 0 2027-01-01 2027-01-31", "orders=3 sum=-1001"),
      ("total 3000 -500 2027-01-01 2027-01-31", "orders=0 sum=0"),
    ])
  })
}

test "a total with a wrong or missing value is refused" with scenarios {
  area = each("0 10 2027-01-01 2027-02-30", "{january} 5", "0 10 2027-01-01")
  with_shop(() => {
    ran = run_command("shop total {area}")
    expect ran.exit_code == 2 and ran.stdout == ""
    expect_session([("total {area}", "error: expected LOW HIGH FIRST LAST")], exit_code: 1)
  })
}

// Ten ever dearer orders, which start rebuilds.
fn ten_puts(first_id: Int) -> List<(Text, Text)> {
  List.filled_by(10, n => {
    id = first_id + n
    ("put {id} {(id - 50) * 100} 2027-03-0{(id - 100) % 3 + 1}", "added")
  })
}

test "totals and lists follow a session's edits, and a sum may need more than 64 bits"
    with scenarios {
  with_shop(() => {
    march = "4500 9000 2027-02-14 2027-03-02"
    second = "4500 9000 2027-03-02 2027-03-02"
    edits: List<(Text, Text)> = [
      ("total {january}", "orders=7 sum=10496"),
      ("put 1 2999 2027-01-05", "replaced"),
      ("total {january}", "orders=7 sum=11496"),
      ("put 9 1999 2027-02-01", "replaced"),
      ("remove 3", "removed"),
      ("total {january}", "orders=5 sum=9997"),
      (
        "list {january} 0 10",
        "orders=5; 5 0 2027-01-15; -4 1999 2027-01-31; 10 1999 2027-01-01; 1 2999 2027-01-05; "
          + "6 3000 2027-01-10",
      ),
    ]

    expect_session(
      edits
        + ten_puts(100)
        + [
          ("total {march}", "orders=8 sum=42500"),
          ("list {second} 1 2", "orders=3; 104 5400 2027-03-02; 107 5700 2027-03-02"),
        ]
        + ten_puts(110)
        + [
          ("total {march}", "orders=15 sum=87800"),
          ("list {second} 4 2", "orders=7; 113 6300 2027-03-02; 116 6600 2027-03-02"),
        ]
        + ten_puts(120)
        + [
          ("total {march}", "orders=21 sum=132500"),
          ("list {second} 7 2", "orders=10; 122 7200 2027-03-02; 125 7500 2027-03-02"),
        ]
    )

    (low, high) = (Int.min_value(), Int.max_value())
    april = "2027-04-01 2027-04-02"
    expect_session([
      ("put 201 {high} 2027-04-01", "added"),
      ("put 202 {high} 2027-04-01", "added"),
      ("put 203 {high} 2027-04-01", "added"),
      ("put 204 {low} 2027-04-02", "added"),
      ("put 205 {low} 2027-04-02", "added"),
      ("total 0 {high} {april}", "orders=3 sum=27670116110564327421"),
      ("total {low} 0 {april}", "orders=2 sum=-18446744073709551616"),
      ("total {low} {high} {april}", "orders=5 sum=9223372036854775805"),
      ("list {low} {high} {april} 1 2", "orders=5; 205 {low} 2027-04-02; 201 {high} 2027-04-01"),
      ("remove 202", "removed"),
      ("total {low} {high} {april}", "orders=4 sum=-2"),
    ])

    expect ask("shop total {low} {high} 0001-01-01 9999-12-31") == "orders=45 sum=217494"
  })
}

test "a purge removes just the orders between the sliders, and frees their ids" with scenarios {
  orders = """
    1 1999 2027-01-05
    2 4500 2027-02-14
    3 -500 2027-01-31
    4 1000 2027-01-01
    5 3000 2027-01-31
    6 999 2027-01-15
    7 3001 2027-01-15
    8 1999 2026-12-31
    9 1999 2027-02-01
    10 1999 2027-01-05
    """
  with_tool(() => {
    write_file("orders.txt", "{orders}\n")
    _ = ask("shop create orders.txt --page-orders 4")
    expect ask("shop purge 1000 3000 2027-01-01 2027-01-31") == "removed=4"
    expect_session([
      (
        "list {all_orders} 0 50",
        "orders=6; 3 -500 2027-01-31; 6 999 2027-01-15; 8 1999 2026-12-31; 9 1999 2027-02-01; "
          + "7 3001 2027-01-15; 2 4500 2027-02-14",
      ),
      ("total {all_orders}", "orders=6 sum=11998"),
      ("get 4", "missing"),
      ("purge 1000 3000 2027-01-01 2027-01-31", "removed=0"),
      ("purge 4500 -500 2026-01-01 2027-12-31", "removed=0"),
      ("purge -500 4500 2027-12-31 2026-01-01", "removed=0"),
      ("scan {all_orders}", "6"),
    ])

    // It sees the edits on earlier lines, and leaves alone an order that's put on a later one.
    cheap = "0 2000 2027-01-01 2027-01-31"
    expect_session([
      ("put 4 1200 2027-01-10", "added"),
      ("put 2 1500 2027-01-11", "replaced"),
      ("put 6 999 2027-03-01", "replaced"),
      ("count {cheap}", "2"),
      ("purge {cheap}", "removed=2"),
      ("count {cheap}", "0"),
      ("put 11 1500 2027-01-11", "added"),
      ("remove 2", "missing"),
      ("total {cheap}", "orders=1 sum=1500"),
      (
        "list {all_orders} 0 50",
        "orders=6; 3 -500 2027-01-31; 6 999 2027-03-01; 11 1500 2027-01-11; 8 1999 2026-12-31; "
          + "9 1999 2027-02-01; 7 3001 2027-01-15",
      ),
    ])

    expect_session([
      ("purge -500 -500 2027-01-31 2027-01-31", "removed=1"),
      ("total {all_orders}", "orders=5 sum=9498"),
    ])

    puts: List<(Text, Text)> = List.filled_by(12, n => {
      ("put {20 + n} {5000 + 100 * n} 2027-04-0{n % 3 + 1}", "added")
    })

    expect_session(
      puts + [
        ("purge 5200 5900 2027-04-01 2027-04-02", "removed=5"),
        (
          "list 5000 9999 2027-04-01 2027-04-30 0 50",
          "orders=7; 20 5000 2027-04-01; 21 5100 2027-04-02; 22 5200 2027-04-03; "
            + "25 5500 2027-04-03; 28 5800 2027-04-03; 30 6000 2027-04-02; 31 6100 2027-04-03",
        ),
        ("purge {all_orders}", "removed=12"),
        ("total {all_orders}", "orders=0 sum=0"),
        ("put 1 700 2027-05-01", "added"),
      ]
    )

    expect ask("shop list {all_orders} 0 50") == "orders=1; 1 700 2027-05-01"
  })
}

test "totals and lists stay right as whole days go, and come back" with scenarios {
  with_tool(() => {
    orders = List.filled_by(
      20,
      n => "{n + 1} {(n + 1) * 7 % 20 * 100 + 100} 2027-01-{(n + 1).zero_pad(2)}\n",
    )
    write_file("orders.txt", orders.join(""))
    expect ask("shop create orders.txt --page-orders 4") == ""
    expect_session([
      ("purge 0 9999 2027-01-01 2027-01-08", "removed=8"),
      ("total 0 9999 2027-01-01 2027-01-08", "orders=0 sum=0"),
      ("total 0 9999 2027-01-01 2027-01-09", "orders=1 sum=400"),
      ("put 21 150 2027-01-21", "added"),
      ("put 22 250 2027-01-22", "added"),
      ("put 23 350 2027-01-04", "added"),
      ("put 24 450 2026-12-31", "added"),
      ("total 0 1000 2027-01-01 2027-01-09", "orders=2 sum=750"),
      (
        "list 0 500 2026-01-01 2027-12-31 0 50",
        "orders=7; 20 100 2027-01-20; 21 150 2027-01-21; 22 250 2027-01-22; "
          + "23 350 2027-01-04; 9 400 2027-01-09; 24 450 2026-12-31; 12 500 2027-01-12",
      ),
    ])

    expect_session([
      ("put 25 -100 2027-01-20", "added"),
      ("put 26 0 2027-01-25", "added"),
      ("total -9999 9999 2027-01-20 2027-01-20", "orders=2 sum=0"),
      ("total -9999 9999 2027-01-23 2027-01-31", "orders=1 sum=0"),
      ("remove 12", "removed"),
      ("remove 13", "removed"),
      ("remove 14", "removed"),
      ("put 15 600 2027-01-26", "replaced"),
      ("total -9999 9999 2027-01-12 2027-01-15", "orders=0 sum=0"),
      ("total -9999 9999 2027-01-11 2027-01-16", "orders=2 sum=3100"),
      ("put 13 1200 2027-01-13", "added"),
      (
        "list -9999 9999 2027-01-11 2027-01-16 1 2",
        "orders=3; 16 1300 2027-01-16; 11 1800 2027-01-11",
      ),
      ("total {all_orders}", "orders=16 sum=11700"),
      ("scan {all_orders}", "16"),
    ])

    expect_session([
      ("purge -9999 9999 2026-01-01 2027-01-20", "removed=12"),
      (
        "list {all_orders} 0 50",
        "orders=4; 26 0 2027-01-25; 21 150 2027-01-21; 22 250 2027-01-22; 15 600 2027-01-26",
      ),
      ("purge {all_orders}", "removed=4"),
      ("put 1 700 2027-01-01", "added"),
      ("put 2 800 2047-01-01", "added"),
      ("total {all_orders}", "orders=2 sum=1500"),
    ])

    expect ask("shop list 0 9999 2027-01-02 2047-01-01 0 50") == "orders=1; 2 800 2047-01-01"
  })
}

test "a purge with a wrong or missing value is refused, and removes nothing" with scenarios {
  area = each("0 5000 2027-01-01 2027-02-30", "0 5000 2027-01-01", "", "{january} 10")
  with_shop(() => {
    ran = run_command("shop purge {area}")
    expect ran.exit_code == 2 and ran.stdout == ""
    expect_session(
      exchanges: [
        ("purge {area}", "error: expected LOW HIGH FIRST LAST"),
        ("count {all_orders}", "12"),
      ],
      exit_code: 1,
    )
  })
}

test "after a kill, a purge is redone in its place among the other edits" with scenarios {
  with_shop(() => {
    process = start_command("shop session")
    process.type_text("put 20 100 2027-01-02\npurge {january}\nput 1 200 2027-01-03\n")
    wait(1s)
    expect process.stdout() == "added\nremoved=8\nadded\n"
    process.signal(:kill)

    expect ask("shop list {january} 0 50") == "orders=1; 1 200 2027-01-03"
    expect_session([("count {january}", "1"), ("scan {all_orders}", "6")])
  })
}

test "a store is made from loosely spaced lines, and a session reads such lines too"
    with scenarios {
  with_tool(() => {
    orders = "1 1999 2027-01-05\r\n\n2\t4500  2027-02-14\n-3 -500 2028-02-29\n"
      + "4 1999 2027-01-05\n5 0 2026-12-31"
    expect run_command("shop create - --page-orders 4", input: orders) == CommandResult {}

    input =
      "get -3\n\ndrop 1\nput 6 600\nput 6 600 2027-02-29\nremove one\nrebuild -1\nstatus now\n"
        + "put 4 1999 2027-01-05\ncount -500 4500 2026-12-31 2028-02-29\r\nremove 1"
    expected = """
      -3 -500 2028-02-29
      error: expected put, remove, purge, get, count, total, list, scan, status, rebuild or check
      error: expected ID PRICE DATE
      error: expected ID PRICE DATE
      error: expected ID
      error: expected a number of steps, or nothing
      error: expected nothing more
      replaced
      5
      error: an edit has to end with a newline
      """
    ran = run_command("shop session", input: input)
    expect ran.exit_code == 1 and ran.stdout == "{expected}\n"
    expect ask("shop remove 1") == "removed"

    puts: List<(Text, Text)> = List.filled_by(12, n => {
      ("put {10 + n} {5000 + 100 * n} 2027-03-0{n % 3 + 1}", "added")
    })

    expect_session(puts + [("total 4500 5800 2027-02-14 2027-03-02", "orders=7 sum=36600")])
    expect ask("shop rebuild") == "orders=16 rebuild=none"
  })
}

test "a bad line's number counts blank lines, and an order can't be given twice" with scenarios {
  with_tool(() => {
    write_file("orders.txt", "1 1999 2027-01-05\n\n2 45.00 2027-02-14\n3 100 2027-02-15\n")
    expect run_command("shop create orders.txt")
      == CommandResult { exit_code: 1, stderr: "rangetree: line 3: expected ID PRICE DATE\n" }

    twice = "7 100 2027-01-01\n8 200 2027-01-02\n7 100 2027-01-01\n"
    expect run_command("shop create -", input: twice)
      == CommandResult { exit_code: 1, stderr: "rangetree: two orders have the id 7\n" }
    expect run_command("shop status")
      == CommandResult { exit_code: 1, stderr: "rangetree: shop: there's no store there\n" }
  })
}
