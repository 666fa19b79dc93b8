// Reading a store that an earlier release left, and converting it.
import server/scenarios { check_all_or_nothing, read_file_bytes, run_command, write_file }
import ../main {
  ask, count_all, expect_damage, list_all, read_pages, store_files, total_all, with_tool,
}
import ../samples { Sample }

fn with_sample(sample: Sample, scene: fn()) {
  with_tool(() => {
    for (name, contents) in sample.files() { write_file("db/{name}", contents) }
    scene()
  })
}

fn expect_unchanged(sample: Sample) {
  for (name, contents) in sample.files() { expect read_file_bytes("db/{name}") == contents }
  expect read_file_bytes("db/pages.new") is none
}

test "a store in the first format is read as it is, and the first edit converts it" with scenarios {
  with_sample(:first_killed, () => {
    expect ask(count_all) == "3" and ask("db scan 0 1000 2027-01-01 2027-12-31") == "3"
    expect ask(total_all) == "orders=3 sum=1300"
    expect ask("db list 0 1000 2027-01-01 2027-12-31 1 1") == "orders=3; 4 400 2027-01-04"
    expect ask("db get 1") == "1 100 2027-01-01" and ask("db get 7") == "missing"
    expect ask("db status") == "orders=22 rebuild=building branch=22 behind=1"
    expect ask("db check") == "ok orders=22 depth=3 pages=104 spare=0"
    expect run_command("db create").stderr == "rangetree: db: there's a store there already\n"
    expect_unchanged(:first_killed)

    expect ask("db put 2 200 2027-01-02") == "added"
    expect ask(count_all) == "4" and ask("db status") == "orders=23 rebuild=none"
    expect ask(total_all) == "orders=4 sum=1500"
    expect ask("db check").starts_with("ok orders=23 depth=3 ")
  })
}

test "a store in the second format keeps its orders, whether it was killed or closed"
    with scenarios {
  (sample, count, sum) = each((Sample.second_closed, 3, 600), (Sample.second_killed, 10, 5500))
  size = sample.orders().size
  with_sample(sample, () => {
    expect ask(count_all) == "{count}" and ask("db check").starts_with("ok orders={size} ")
    expect ask(total_all) == "orders={count} sum={sum}"
    expect ask("db list 0 1000 2027-01-01 2027-12-31 2 1") == "orders={count}; 3 300 2027-01-01"
    expect_unchanged(sample)

    expect ask("db put 20 0 2027-01-01") == "added"
    expect ask(count_all) == "{count + 1}" and ask(total_all) == "orders={count + 1} sum={sum}"
    expect ask("db check").starts_with("ok orders={size + 1} ")
  })
}

test "redoing a log in the third format changes the pages that it did then" with scenarios {
  with_sample(:third_killed, () => {
    expect ask("db status") == "orders=22 rebuild=building branch=22 behind=5"
    expect ask("db check") == "ok orders=22 depth=3 pages=69 spare=0"
  })
}

test "a store in the third format answers as it is, and the same once it's converted"
    with scenarios {
  sample = each(Sample.third_killed, :third_closed)
  expected: List<Text> = if sample is :third_killed {
    ["orders=1 sum=450", "orders=1; 4 450 2027-01-21"]
  } else {
    ["orders=2 sum=1200", "orders=2; 4 400 2027-01-04; 8 800 2027-01-08"]
  }

  with_sample(sample, () => {
    expect [ask(total_all), ask(list_all)] == expected
    expect_unchanged(sample)

    expect ask("db session") == "" and ask("db status").ends_with(" rebuild=none")
    expect [ask(total_all), ask(list_all)] == expected
  })
}

test "a store in the fourth format answers as its own release did" with scenarios {
  sample = each(Sample.fourth_sealed, :fourth_killed)
  with_sample(sample, () => {
    expect ask("db status") == "orders=22 rebuild=building branch=22 behind=5"
    expect ask("db check") == "ok orders=22 depth=3 pages=87 spare=0"
    expect ask(total_all) == "orders=1 sum=450"
    expect_unchanged(sample)

    expect ask("db put 1 100 2027-01-01") == "added" and ask(total_all) == "orders=2 sum=550"
    expect ask("db check").starts_with("ok orders=23 ")
  })
}

test "a purge converts a store in an earlier format" with scenarios {
  with_sample(each(Sample.first_killed, :third_closed), () => {
    expect ask("db purge 400 1200 2027-01-01 2027-12-31") == "removed=3"
    expect ask("db total 400 1500 2027-01-01 2027-12-31") == "orders=1 sum=1500"
    expect ask("db check").starts_with("ok ")
  })
}

test "whatever fails, a store is wholly converted or stays as it was" with scenarios {
  sample = each(Sample.all)

  // Order 5 is only in this one's log.
  edit_command = if sample is :second_killed { "db remove 5" } else { "db rebuild" }
  with_sample(
    sample,
    () => check_all_or_nothing(
      edit_command,
      reads: [count_all, total_all, "db status", "db check"],
      ignored_files: store_files,
    ),
  )
}

test "once any earlier store is converted, a page from another moment is reported" with scenarios {
  sample = each(Sample.all)
  with_sample(sample, () => {
    expect ask("db session") == ""
    saved = read_pages("db")
    expect ask(if sample is :second_closed { "db remove 2" } else { "db remove 12" }) == "removed"
    write_file(
      "db/pages",
      read_pages("db")[..4096] + saved[4096..] + read_pages("db")[saved.size..],
    )
    expect_damage(count_all)
    expect_damage("db check")
  })
}
