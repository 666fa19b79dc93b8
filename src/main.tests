// These tests run the real main on a simulated machine. Those of each further subject are in
// end_to_end/, and share the helpers here.
import server/scenarios {
  CommandResult, HostProcess, check_all_or_nothing, read_file_bytes, run_command, wait, write_file,
}
import ./helpers { log_start }

pub const count_all = "db count 0 1000 2027-01-01 2027-12-31"
pub const total_all = "db total 0 1000 2027-01-01 2027-12-31"
pub const list_all = "db list 0 1000 2027-01-01 2027-12-31 0 1000"
pub const all_orders = "{Int.min_value()} {Int.max_value()} 0001-01-01 9999-12-31"

pub const january = "-500 3000 2027-01-01 2027-01-31"

// The journal's head has a random salt, and the page file may lag behind the journal.
pub const store_files: List<Text> = ["db/journal", "db/pages", "db/pages.new"]

pub const in_use = CommandResult { exit_code: 1, stderr: "rangetree: db: the store is in use\n" }

pub fn with_tool(scene: fn()) { scenarios.run(main, autostart: false, scene) }

// Runs a command that has to succeed, and returns its answer.
pub fn ask(arguments: Str) -> Text {
  ran = run_command(arguments)
  expect ran.exit_code == 0 and ran.stderr == ""
  ran.stdout.trim()
}

pub fn expect_damage(arguments: Str) {
  ran = run_command(arguments)
  expect ran.exit_code == 3 and ran.stdout == "" and ran.stderr.contains("damaged")
}

// Sends all the requests to one session, and expects each one's answer.
pub fn expect_session(exchanges: [(Text, Text)], exit_code: Int = 0) {
  ran = run_command("shop session", input: exchanges.map(((line, _)) => "{line}\n").join(""))
  expect ran.stdout == exchanges.map(((_, answer)) => "{answer}\n").join("")
  expect ran.exit_code == exit_code
}

// Gives a session new orders that `count_all` counts, and waits for each answer.
pub fn put_each(session: HostProcess, first_id: Int, count: Size) {
  for id in first_id..first_id + count {
    answers = session.stdout()
    session.type_text("put {id} 100 2027-01-01\n")
    wait(1s)
    expect session.stdout() == "{answers}added\n"
  }
}

pub fn read_pages(folder: Str) -> List<u8> {
  read_file_bytes("{folder}/pages") else panic("there's a page file")
}

// Order 1 costs 100, order 2 costs 200, and so on.
pub fn order_lines(count: Size) -> Text {
  List.filled_by(count, n => "{n + 1} {(n + 1) * 100} 2027-01-0{n % 9 + 1}\n").join("")
}

// Makes a store whose one bucket is full.
pub fn with_four_orders(scene: fn()) {
  with_tool(() => {
    write_file("orders", order_lines(4))
    _ = ask("db create orders --page-orders 4")
    scene()
  })
}

// Makes a store in which the root has just become lopsided, and is being rebuilt. That takes more
// steps than one edit does.
pub fn with_rebuild(scene: fn()) {
  with_tool(() => {
    write_file("orders", order_lines(32))
    _ = ask("db create orders --page-orders 4")
    for id in [1, 5, 9, 13, 2, 6, 10, 14, 3, 11, 7] { _ = ask("db remove {id}") }
    expect ask("db status") == "orders=21 rebuild=copying branch=21 behind=0"
    expect ask("db rebuild 10") == "orders=21 rebuild=building branch=21 behind=0"
    scene()
  })
}

// Makes a store with a refund, prices that tie, and an order just past each side of `january`.
pub fn with_shop(scene: fn()) {
  orders = """
    1 1999 2027-01-05
    2 4500 2027-02-14
    3 -500 2027-01-31
    10 1999 2027-01-01
    9 1999 2027-01-20
    -4 1999 2027-01-31
    5 0 2027-01-15
    6 3000 2027-01-10
    7 3001 2027-01-10
    8 2500 2026-12-31
    11 2500 2027-02-01
    12 -501 2027-01-12
    """
  with_tool(() => {
    write_file("orders.txt", "{orders}\n")
    expect run_command("shop create orders.txt --page-orders 4") == CommandResult {}
    scene()
  })
}

test "orders can be put, replaced, counted and removed" with scenarios {
  with_four_orders(() => {
    expect ask("db put 5 -250 2026-12-31") == "added"
    expect ask("db put 2 999 2027-01-02") == "replaced"
    expect ask("db get 5") == "5 -250 2026-12-31"
    expect ask("db count 100 400 2027-01-01 2027-01-03") == "2"
    expect ask("db scan 100 400 2027-01-01 2027-01-03") == "2"
    expect ask("db count 400 100 2027-01-01 2027-01-03") == "0"
    expect ask("db remove 1") == "removed" and ask("db remove 1") == "missing"
    expect ask("db get 1") == "missing"
    expect ask("db check").starts_with("ok orders=4 ")
  })
}

test "edits and counts carry on from one run to the next" with scenarios {
  with_tool(() => {
    write_file("orders.txt", "1 1999 2027-01-05\n2 4500 2027-02-14\n3 -500 2027-01-31\n")
    expect run_command("shop create orders.txt") == CommandResult {}

    puts = List.filled_by(9, n => "put {n + 11} {n + 11}00 2027-01-{n + 11}\n").join("")
    rest = "remove 1\nput 2 1500 2027-01-31\ncount -500 1500 2027-01-12 2027-01-31\nstatus\n"
    expect run_command("shop session", input: puts + rest) == CommandResult {
      stdout: "added\n".repeat(9) + "removed\nreplaced\n6\norders=11 rebuild=none\n",
    }

    expect ask("shop put 20 1500 2027-01-12") == "added"
    expect ask("shop count 0 1500 2027-01-12 2027-01-31") == "6"
    expect run_command("shop create orders.txt")
      == CommandResult { exit_code: 1, stderr: "rangetree: shop: there's a store there already\n" }

    write_file("shop/journal", "")
    for request in ["count 0 1500 2027-01-12 2027-01-31", "put 21 100 2027-01-01"] {
      expect_damage("shop {request}")
    }
  })
}

test "an edit or a session that ends normally leaves no log to redo" with scenarios {
  with_four_orders(() => {
    ran = if each(true, false) {
      run_command("db remove 1")
    } else {
      run_command("db session", input: "remove 1\n")
    }

    expect ran == CommandResult { stdout: "removed\n" }
    expect read_file_bytes("db/journal")?.size == log_start and ask(count_all) == "3"
  })
}

test "each kind of failure has its own exit code" with scenarios {
  with_four_orders(() => {
    expect run_command("other get 1")
      == CommandResult { exit_code: 1, stderr: "rangetree: other: there's no store there\n" }
    expect run_command("db create")
      == CommandResult { exit_code: 1, stderr: "rangetree: db: there's a store there already\n" }
    expect run_command("db put 1 100 2027-02-30").exit_code == 2
    expect run_command("db/pages/inner create").exit_code == 4
  })
}

test "whatever fails, an edit is in every tree or in none" with scenarios {
  with_four_orders(
    () => check_all_or_nothing(
      each("db put 5 500 2027-01-05", "db put 1 2000 2027-01-05", "db remove 2"),
      reads: [count_all, total_all, list_all, "db check"],
      ignored_files: store_files,
    )
  )
}
