// Purges.
import server/scenarios { check_all_or_nothing, run_command, start_command, wait, write_file }
import ../main {
  all_orders, ask, count_all, expect_session, january, store_files, with_rebuild, with_shop,
  with_tool,
}

test "a purge removes just the orders between the sliders, and frees their ids" with scenarios {
  orders = """
    1 1999 2027-01-05
    2 4500 2027-02-14
    3 -500 2027-01-31
    4 1000 2027-01-01
    5 3000 2027-01-31
    6 999 2027-01-15
    7 3001 2027-01-15
    8 1999 2026-12-31
    9 1999 2027-02-01
    10 1999 2027-01-05
    """
  with_tool(() => {
    write_file("orders.txt", "{orders}\n")
    _ = ask("shop create orders.txt --page-orders 4")
    expect ask("shop purge 1000 3000 2027-01-01 2027-01-31") == "removed=4"
    expect_session([
      (
        "list {all_orders} 0 50",
        "orders=6; 3 -500 2027-01-31; 6 999 2027-01-15; 8 1999 2026-12-31; 9 1999 2027-02-01; "
          + "7 3001 2027-01-15; 2 4500 2027-02-14",
      ),
      ("total {all_orders}", "orders=6 sum=11998"),
      ("get 4", "missing"),
      ("purge 1000 3000 2027-01-01 2027-01-31", "removed=0"),
      ("purge 4500 -500 2026-01-01 2027-12-31", "removed=0"),
      ("purge -500 4500 2027-12-31 2026-01-01", "removed=0"),
      ("scan {all_orders}", "6"),
    ])

    // It sees the edits on earlier lines, and leaves alone an order that's put on a later one.
    cheap = "0 2000 2027-01-01 2027-01-31"
    expect_session([
      ("put 4 1200 2027-01-10", "added"),
      ("put 2 1500 2027-01-11", "replaced"),
      ("put 6 999 2027-03-01", "replaced"),
      ("count {cheap}", "2"),
      ("purge {cheap}", "removed=2"),
      ("count {cheap}", "0"),
      ("put 11 1500 2027-01-11", "added"),
      ("remove 2", "missing"),
      ("total {cheap}", "orders=1 sum=1500"),
      (
        "list {all_orders} 0 50",
        "orders=6; 3 -500 2027-01-31; 6 999 2027-03-01; 11 1500 2027-01-11; 8 1999 2026-12-31; "
          + "9 1999 2027-02-01; 7 3001 2027-01-15",
      ),
    ])

    expect_session([
      ("purge -500 -500 2027-01-31 2027-01-31", "removed=1"),
      ("total {all_orders}", "orders=5 sum=9498"),
    ])

    puts: List<(Text, Text)> = List.filled_by(12, n => {
      ("put {20 + n} {5000 + 100 * n} 2027-04-0{n % 3 + 1}", "added")
    })

    expect_session(
      puts + [
        ("purge 5200 5900 2027-04-01 2027-04-02", "removed=5"),
        (
          "list 5000 9999 2027-04-01 2027-04-30 0 50",
          "orders=7; 20 5000 2027-04-01; 21 5100 2027-04-02; 22 5200 2027-04-03; "
            + "25 5500 2027-04-03; 28 5800 2027-04-03; 30 6000 2027-04-02; 31 6100 2027-04-03",
        ),
        ("purge {all_orders}", "removed=12"),
        ("total {all_orders}", "orders=0 sum=0"),
        ("put 1 700 2027-05-01", "added"),
      ]
    )

    expect ask("shop list {all_orders} 0 50") == "orders=1; 1 700 2027-05-01"
  })
}

test "a purge with a wrong or missing value is refused, and removes nothing" with scenarios {
  area = each("0 5000 2027-01-01 2027-02-30", "0 5000 2027-01-01", "", "{january} 10")
  with_shop(() => {
    ran = run_command("shop purge {area}")
    expect ran.exit_code == 2 and ran.stdout == ""
    expect_session(
      exchanges: [
        ("purge {area}", "error: expected LOW HIGH FIRST LAST"),
        ("count {all_orders}", "12"),
      ],
      exit_code: 1,
    )
  })
}

test "after a kill, a purge is redone in its place among the other edits" with scenarios {
  with_shop(() => {
    process = start_command("shop session")
    process.type_text("put 20 100 2027-01-02\npurge {january}\nput 1 200 2027-01-03\n")
    wait(1s)
    expect process.stdout() == "added\nremoved=8\nadded\n"
    process.signal(:kill)

    expect ask("shop list {january} 0 50") == "orders=1; 1 200 2027-01-03"
    expect_session([("count {january}", "1"), ("scan {all_orders}", "6")])
  })
}

test "whatever fails, a purge removes all of its orders or none" with scenarios {
  cache_pages = each(8, 1000)  // With the smaller, pages go to the journal while it's under way.
  with_rebuild(
    () => check_all_or_nothing(
      "--cache-pages {cache_pages} db purge 800 2500 2027-01-04 2027-01-08",
      reads: [count_all, "db list 0 5000 2027-01-01 2027-12-31 0 50", "db status", "db check"],
      ignored_files: store_files,
    )
  )
}
