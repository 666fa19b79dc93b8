// How a session reads and answers its lines.
import server/scenarios { CommandResult, run_command, start_command, wait }
import ../main { ask, count_all, in_use, with_four_orders }

test "a session answers each line in order, and carries on after a bad one" with scenarios {
  input = """
    put 5 500 2027-01-05
    count 200 500 2027-01-01 2027-01-31

    remove 2
    scan 200 500 2027-01-01 2027-01-31
    put 6 600
    remove two
    count 1 2 2027-01-01 2027-13-01
    rebuild -1
    status now
    drop
    get 5
    rebuild 3
    check
    """
  expected = """
    added
    4
    removed
    3
    error: expected ID PRICE DATE
    error: expected ID
    error: expected LOW HIGH FIRST LAST
    error: expected a number of steps, or nothing
    error: expected nothing more
    error: expected put, remove, purge, get, count, total, list, scan, status, rebuild or check
    5 500 2027-01-05
    orders=4 rebuild=none
    ok orders=4 depth=1 pages=9 spare=2
    """
  with_four_orders(() => {
    expect run_command("db session", input: input) == CommandResult {
      exit_code: 1,
      stdout: "{expected}\n",
      stderr: "rangetree: some requests were invalid\n",
    }
  })
}

test "an edit on a line that was cut short is refused" with scenarios {
  with_four_orders(() => {
    line = each("remove 1", "purge 0 1000 2027-01-01 2027-12-31")
    expect run_command("db session", input: line).stdout
      == "error: an edit has to end with a newline\n"
    expect ask(count_all) == "4"
  })
}

test "a session joins a line that comes in pieces, and keeps other runs out" with scenarios {
  with_four_orders(() => {
    process = start_command("db session")
    for piece in ["rem", "ove", " 1\r\nget", " 2\n"] {
      process.type_text(piece)
      wait(1s)
    }

    expect process.stdout() == "removed\n2 200 2027-01-02\n"
    expect run_command(count_all) == in_use
    process.signal(:kill)
    expect ask(count_all) == "3"
  })
}
