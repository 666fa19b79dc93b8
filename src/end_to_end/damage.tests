// What the command does with files that have been harmed.
import server/scenarios {
  CommandResult, read_file_bytes, run_command, start_command, wait, write_file,
}
import ../main {
  ask, count_all, expect_damage, order_lines, put_each, read_pages, store_files, with_four_orders,
  with_tool,
}

test "a damaged page is reported, and never gives a wrong count" with scenarios {
  with_four_orders(() => {
    _ = ask("db put 5 500 2027-01-05")
    intact = read_file_bytes("db/pages") else panic("the store has a page file")
    for at in 30..intact.size by 4096 {
      var damaged = copy intact
      damaged[at] ^= 1
      write_file("db/pages", damaged)
      expect_damage("db check")
      counted = run_command("db count 200 400 2027-01-01 2027-12-31")
      expect counted == CommandResult { stdout: "3\n" }
        or (counted.exit_code == 3 and counted.stdout == "")
      added = run_command("db total 200 400 2027-01-01 2027-12-31")
      expect added == CommandResult { stdout: "orders=3 sum=900\n" }
        or (added.exit_code == 3 and added.stdout == "")
    }
  })
}

test "a session's check finds damage to a page that's in its cache" with scenarios {
  with_four_orders(() => {
    process = start_command("db session")
    process.type_text("check\n")
    wait(1s)
    scenarios.main_host().edit_disk(disk => { disk.files["db/pages"][2 * 4096 + 30] ^= 1 })
    process.type_text("check\n")
    expect process.wait_for_exit(1s) == 3
    expect process.stdout() == "ok orders=4 depth=0 pages=4 spare=0\n"
  })
}

fn read_journal() -> List<u8> {
  read_file_bytes("db/journal") else panic("there's a journal")
}

test "a power cut that wipes the blocks of an eighth put leaves the first seven" with scenarios {
  with_tool(() => {
    _ = ask("db create")
    session = start_command("db session")
    put_each(session, 1, 7)
    earlier = read_journal()
    put_each(session, 8, 1)
    session.signal(:kill)

    var left = read_journal()
    for at in 0..left.size by 4096 {
      if left.slice(at, at + 4096) != earlier.slice(at, at + 4096) { left[at..at + 4096].fill(0) }
    }

    write_file("db/journal", left)
    expect ask(count_all) == "7" and ask("db check").starts_with("ok orders=7 ")
  })
}

test "a killed session's journal that's then cut to 4,096 bytes is reported" with scenarios {
  with_tool(() => {
    _ = ask("db create")
    session = start_command("db session")
    put_each(session, 1, 200)
    session.signal(:kill)
    write_file("db/journal", read_journal()[..4096])

    files = store_files.map(name => read_file_bytes(name))
    for request in [count_all, "db check", "db put 201 100 2027-01-01", "db session", "db create"] {
      expect_damage(request)
    }

    expect store_files.map(name => read_file_bytes(name)) == files
  })
}

test "wiping the last 4 KB of a killed session's journal loses only the last of seven puts"
    with scenarios {
  with_tool(() => {
    _ = ask("db create")
    session = start_command("db session")
    put_each(session, 1, 7)
    session.signal(:kill)

    // That block has the seventh's entry, whose loss can't be told from a torn write.
    var left = read_journal()
    left[left.size - 4096..].fill(0)
    write_file("db/journal", left)
    expect ask(count_all) == "6"
  })
}

test "a page whose write the disk dropped is reported" with scenarios {
  with_tool(() => {
    write_file("orders.txt", "1 1999 2027-01-05\n2 4500 2027-02-14\n3 -500 2027-01-31\n")
    _ = ask("shop create orders.txt")
    saved = read_pages("shop")
    count = "shop count 1000 3000 2027-01-01 2027-01-31"
    expect ask("shop put 2 2500 2027-01-20") == "replaced" and ask(count) == "2"

    // That's the fourth block, or every block but the first.
    start = each(3, 1) * 4096
    write_file("shop/pages", read_pages("shop")[..start] + saved[start..])
    for request in [count, "shop check", "shop put 4 100 2027-01-01"] { expect_damage(request) }
  })
}

test "a backup that was finished after a purge is reported" with scenarios {
  with_tool(() => {
    write_file("orders", order_lines(32))
    _ = ask("db create orders --page-orders 4")
    (journal_before, before) = (read_journal(), read_pages("db"))
    expect ask("db purge 0 5000 2027-01-01 2027-01-01") == "removed=4"

    half = before.size / 2
    write_file("backup/journal", journal_before)
    write_file("backup/pages", before[..half] + read_pages("db")[half..before.size])
    expect_damage("backup count 0 1000 2027-01-01 2027-12-31")
    expect_damage("backup check")
  })
}
