// A store whose files have a second name.
import file_details
import server/scenarios { CommandResult, read_file_bytes, run_command, start_command, wait }
import ../main { ask, count_all, put_each, store_files, with_four_orders }

// Does what `cp -al db copy` would.
fn make_linked_copy() {
  scenarios.main_host().edit_disk(disk => {
    disk.folders["copy"] = true
    with Fs, Disk, FileInfo, FileControl = edit disk {
      for name in ["pages", "journal"] {
        file_details.make_hard_link("db/{name}", "copy/{name}") catch e { panic("{e}") }
      }
    }
  })
}

test "a store isn't edited while a linked copy shares its files, and nor is that copy"
    with scenarios {
  with_four_orders(() => {
    make_linked_copy()
    files = store_files.map(name => read_file_bytes(name))
    folder = each("db", "copy")
    request = each(
      "put 5 500 2027-01-05",
      "remove 1",
      "purge 0 200 2027-01-01 2027-12-31",
      "rebuild",
      "session",
    )

    expect run_command("{folder} {request}") == CommandResult {
      exit_code: 1,
      stderr: "rangetree: {folder}: one of the store's files has another name, a hard link\n",
    }

    expect store_files.map(name => read_file_bytes(name)) == files
    expect ask("{folder} count 0 1000 2027-01-01 2027-12-31") == "4"
  })
}

test "a session that's open carries on after a linked copy, and a put is refused at once"
    with scenarios {
  with_four_orders(() => {
    session = start_command("db session")
    put_each(session, 5, 1)
    make_linked_copy()
    put = start_command("db put 9 100 2027-01-01")
    expect put.wait_for_exit(1s) == 1 and put.stderr().contains("hard link")

    put_each(session, 6, 1)
    session.close_input()
    expect session.wait_for_exit(1s) == 0 and ask(count_all) == "6"
  })
}

test "an edit is refused if a linked copy was made while it waited" with scenarios {
  with_four_orders(() => {
    session = start_command("db session")
    wait(1s)
    put = start_command("db put 9 100 2027-01-01")
    wait(1s)
    make_linked_copy()
    session.close_input()
    expect put.wait_for_exit(1s) == 1 and put.stderr().contains("hard link")
  })
}
