// Totals and lists.
import server/scenarios { run_command, write_file }
import ../main { all_orders, ask, expect_session, january, with_shop, with_tool }

test "a list gives a page of orders from the cheapest up, and by id where they tie" with scenarios {
  with_shop(() => {
    expect ask("shop list {january} 1 4")
      == "orders=7; 5 0 2027-01-15; -4 1999 2027-01-31; 1 1999 2027-01-05; 9 1999 2027-01-20"
    expect_session([
      ("list {january} 0 3", "orders=7; 3 -500 2027-01-31; 5 0 2027-01-15; -4 1999 2027-01-31"),
      ("list {january} 3 3", "orders=7; 1 1999 2027-01-05; 9 1999 2027-01-20; 10 1999 2027-01-01"),
      ("list {january} 6 3", "orders=7; 6 3000 2027-01-10"),
      ("list {january} 7 3", "orders=7"),
      ("list {january} 0 0", "orders=7"),
      ("list {january} 9223372036854775807 1000", "orders=7"),
      ("list -500 3000 2027-01-31 2027-01-01 0 10", "orders=0"),
    ])
  })
}

test "a list with a wrong or missing value is refused" with scenarios {
  window = each("0 1001", "0 -1", "-1 5", "9223372036854775808 5", "", "0", "0 5 5", "0 five")
  with_shop(() => {
    ran = run_command("shop list {january} {window}")
    expect ran.exit_code == 2 and ran.stdout == ""
    expect_session(
      exchanges: [
        ("list {january} {window}", "error: expected LOW HIGH FIRST LAST SKIP LIMIT"),
        ("count {january}", "7"),
      ],
      exit_code: 1,
    )
  })
}

test "a total is of the orders that a count finds, and a refund lowers it" with scenarios {
  with_shop(() => {
    expect ask("shop total {january}") == "orders=7 sum=10496"
    expect_session([
      ("total -501 0 2027-01-01 2027-01-31", "orders=3 sum=-1001"),
      ("total 3000 -500 2027-01-01 2027-01-31", "orders=0 sum=0"),
    ])
  })
}

test "a total with a wrong or missing value is refused" with scenarios {
  area = each("0 10 2027-01-01 2027-02-30", "{january} 5", "0 10 2027-01-01")
  with_shop(() => {
    ran = run_command("shop total {area}")
    expect ran.exit_code == 2 and ran.stdout == ""
    expect_session([("total {area}", "error: expected LOW HIGH FIRST LAST")], exit_code: 1)
  })
}

// Ten ever dearer orders, which start rebuilds.
fn ten_puts(first_id: Int) -> List<(Text, Text)> {
  List.filled_by(10, n => {
    id = first_id + n
    ("put {id} {(id - 50) * 100} 2027-03-0{(id - 100) % 3 + 1}", "added")
  })
}

test "totals and lists follow a session's edits, and a sum may need more than 64 bits"
    with scenarios {
  with_shop(() => {
    march = "4500 9000 2027-02-14 2027-03-02"
    second = "4500 9000 2027-03-02 2027-03-02"
    edits: List<(Text, Text)> = [
      ("total {january}", "orders=7 sum=10496"),
      ("put 1 2999 2027-01-05", "replaced"),
      ("total {january}", "orders=7 sum=11496"),
      ("put 9 1999 2027-02-01", "replaced"),
      ("remove 3", "removed"),
      ("total {january}", "orders=5 sum=9997"),
      (
        "list {january} 0 10",
        "orders=5; 5 0 2027-01-15; -4 1999 2027-01-31; 10 1999 2027-01-01; 1 2999 2027-01-05; "
          + "6 3000 2027-01-10",
      ),
    ]

    expect_session(
      edits
        + ten_puts(100)
        + [
          ("total {march}", "orders=8 sum=42500"),
          ("list {second} 1 2", "orders=3; 104 5400 2027-03-02; 107 5700 2027-03-02"),
        ]
        + ten_puts(110)
        + [
          ("total {march}", "orders=15 sum=87800"),
          ("list {second} 4 2", "orders=7; 113 6300 2027-03-02; 116 6600 2027-03-02"),
        ]
        + ten_puts(120)
        + [
          ("total {march}", "orders=21 sum=132500"),
          ("list {second} 7 2", "orders=10; 122 7200 2027-03-02; 125 7500 2027-03-02"),
        ]
    )

    (low, high) = (Int.min_value(), Int.max_value())
    april = "2027-04-01 2027-04-02"
    expect_session([
      ("put 201 {high} 2027-04-01", "added"),
      ("put 202 {high} 2027-04-01", "added"),
      ("put 203 {high} 2027-04-01", "added"),
      ("put 204 {low} 2027-04-02", "added"),
      ("put 205 {low} 2027-04-02", "added"),
      ("total 0 {high} {april}", "orders=3 sum=27670116110564327421"),
      ("total {low} 0 {april}", "orders=2 sum=-18446744073709551616"),
      ("total {low} {high} {april}", "orders=5 sum=9223372036854775805"),
      ("list {low} {high} {april} 1 2", "orders=5; 205 {low} 2027-04-02; 201 {high} 2027-04-01"),
      ("remove 202", "removed"),
      ("total {low} {high} {april}", "orders=4 sum=-2"),
    ])

    expect ask("shop total {low} {high} 0001-01-01 9999-12-31") == "orders=45 sum=217494"
  })
}

test "totals and lists stay right as whole days go, and come back" with scenarios {
  with_tool(() => {
    orders = List.filled_by(
      20,
      n => "{n + 1} {(n + 1) * 7 % 20 * 100 + 100} 2027-01-{(n + 1).zero_pad(2)}\n",
    )
    write_file("orders.txt", orders.join(""))
    expect ask("shop create orders.txt --page-orders 4") == ""
    expect_session([
      ("purge 0 9999 2027-01-01 2027-01-08", "removed=8"),
      ("total 0 9999 2027-01-01 2027-01-08", "orders=0 sum=0"),
      ("total 0 9999 2027-01-01 2027-01-09", "orders=1 sum=400"),
      ("put 21 150 2027-01-21", "added"),
      ("put 22 250 2027-01-22", "added"),
      ("put 23 350 2027-01-04", "added"),
      ("put 24 450 2026-12-31", "added"),
      ("total 0 1000 2027-01-01 2027-01-09", "orders=2 sum=750"),
      (
        "list 0 500 2026-01-01 2027-12-31 0 50",
        "orders=7; 20 100 2027-01-20; 21 150 2027-01-21; 22 250 2027-01-22; "
          + "23 350 2027-01-04; 9 400 2027-01-09; 24 450 2026-12-31; 12 500 2027-01-12",
      ),
    ])

    expect_session([
      ("put 25 -100 2027-01-20", "added"),
      ("put 26 0 2027-01-25", "added"),
      ("total -9999 9999 2027-01-20 2027-01-20", "orders=2 sum=0"),
      ("total -9999 9999 2027-01-23 2027-01-31", "orders=1 sum=0"),
      ("remove 12", "removed"),
      ("remove 13", "removed"),
      ("remove 14", "removed"),
      ("put 15 600 2027-01-26", "replaced"),
      ("total -9999 9999 2027-01-12 2027-01-15", "orders=0 sum=0"),
      ("total -9999 9999 2027-01-11 2027-01-16", "orders=2 sum=3100"),
      ("put 13 1200 2027-01-13", "added"),
      (
        "list -9999 9999 2027-01-11 2027-01-16 1 2",
        "orders=3; 16 1300 2027-01-16; 11 1800 2027-01-11",
      ),
      ("total {all_orders}", "orders=16 sum=11700"),
      ("scan {all_orders}", "16"),
    ])

    expect_session([
      ("purge -9999 9999 2026-01-01 2027-01-20", "removed=12"),
      (
        "list {all_orders} 0 50",
        "orders=4; 26 0 2027-01-25; 21 150 2027-01-21; 22 250 2027-01-22; 15 600 2027-01-26",
      ),
      ("purge {all_orders}", "removed=4"),
      ("put 1 700 2027-01-01", "added"),
      ("put 2 800 2047-01-01", "added"),
      ("total {all_orders}", "orders=2 sum=1500"),
    ])

    expect ask("shop list 0 9999 2027-01-02 2047-01-01 0 50") == "orders=1; 2 800 2047-01-01"
  })
}
