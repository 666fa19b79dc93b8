// Making a store.
import server/scenarios { CommandResult, check_all_or_nothing, run_command, write_file }
import ../main { ask, count_all, expect_session, order_lines, store_files, with_tool }

test "a store can begin empty, or with the orders on standard input" with scenarios {
  with_tool(() => {
    _ = ask("empty create")
    expect ask("empty check") == "ok orders=0 depth=0 pages=2 spare=0"
    expect run_command("db create -", input: "2 5 2027-01-01\r\n\n1 5 2027-01-02")
      == CommandResult {}
    expect ask(count_all) == "2"
  })
}

test "a bad list of orders makes no store" with scenarios {
  with_tool(() => {
    expect run_command("db create -", input: "1 5 2027-01-01\n2 5.50 2027-01-01\n")
      == CommandResult { exit_code: 1, stderr: "rangetree: line 2: expected ID PRICE DATE\n" }
    expect run_command("db create -", input: "1 5 2027-01-01\n1 6 2027-01-01\n")
      == CommandResult { exit_code: 1, stderr: "rangetree: two orders have the id 1\n" }
    expect run_command("db check").exit_code == 1
  })
}

test "a bad line's number counts blank lines, and an order can't be given twice" with scenarios {
  with_tool(() => {
    write_file("orders.txt", "1 1999 2027-01-05\n\n2 45.00 2027-02-14\n3 100 2027-02-15\n")
    expect run_command("shop create orders.txt")
      == CommandResult { exit_code: 1, stderr: "rangetree: line 3: expected ID PRICE DATE\n" }

    twice = "7 100 2027-01-01\n8 200 2027-01-02\n7 100 2027-01-01\n"
    expect run_command("shop create -", input: twice)
      == CommandResult { exit_code: 1, stderr: "rangetree: two orders have the id 7\n" }
    expect run_command("shop status")
      == CommandResult { exit_code: 1, stderr: "rangetree: shop: there's no store there\n" }
  })
}

test "a store is made from loosely spaced lines, and a session reads such lines too"
    with scenarios {
  with_tool(() => {
    orders = "1 1999 2027-01-05\r\n\n2\t4500  2027-02-14\n-3 -500 2028-02-29\n"
      + "4 1999 2027-01-05\n5 0 2026-12-31"
    expect run_command("shop create - --page-orders 4", input: orders) == CommandResult {}

    input =
      "get -3\n\ndrop 1\nput 6 600\nput 6 600 2027-02-29\nremove one\nrebuild -1\nstatus now\n"
        + "put 4 1999 2027-01-05\ncount -500 4500 2026-12-31 2028-02-29\r\nremove 1"
    expected = """
      -3 -500 2028-02-29
      error: expected put, remove, purge, get, count, total, list, scan, status, rebuild or check
      error: expected ID PRICE DATE
      error: expected ID PRICE DATE
      error: expected ID
      error: expected a number of steps, or nothing
      error: expected nothing more
      replaced
      5
      error: an edit has to end with a newline
      """
    ran = run_command("shop session", input: input)
    expect ran.exit_code == 1 and ran.stdout == "{expected}\n"
    expect ask("shop remove 1") == "removed"

    puts: List<(Text, Text)> = List.filled_by(12, n => {
      ("put {10 + n} {5000 + 100 * n} 2027-03-0{n % 3 + 1}", "added")
    })

    expect_session(puts + [("total 4500 5800 2027-02-14 2027-03-02", "orders=7 sum=36600")])
    expect ask("shop rebuild") == "orders=16 rebuild=none"
  })
}

test "whatever fails, a new store has all of its orders or doesn't exist" with scenarios {
  with_tool(() => {
    write_file("orders", order_lines(6))
    check_all_or_nothing(
      "--cache-pages 3 db create orders --page-orders 4",
      reads: [count_all, "db check"],
      ignored_files: store_files,
    )
  })
}
