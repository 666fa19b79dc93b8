# rangetree

rangetree stores orders in files, and counts those that fall within both a price range and a date
range without visiting them. It's meant for a dashboard whose sliders ask that over and over, while
orders keep arriving. It can also add up those orders' prices, list them, or remove them all.

## Using it
Build it with `stet build -o tmp/rangetree`, and put that file on your PATH. This example makes a
store in the folder `shop`, and asks about January's orders that cost from 1000 to 3000.

    $ printf '1 1999 2027-01-05\n2 4500 2027-02-14\n' > orders.txt
    $ rangetree shop create orders.txt
    $ rangetree shop put 3 2500 2027-01-20
    added
    $ rangetree shop count 1000 3000 2027-01-01 2027-01-31
    2
    $ rangetree shop total 1000 3000 2027-01-01 2027-01-31
    orders=2 sum=4499
    $ rangetree shop list 1000 3000 2027-01-01 2027-01-31 0 50
    orders=2; 1 1999 2027-01-05; 3 2500 2027-01-20
    $ printf 'remove 1\ncount 1000 3000 2027-01-01 2027-01-31\n' | rangetree shop session
    removed
    1

An order is an id, a price in whole units such as cents, and a date. Ranges include both ends.

| `rangetree STORE …` | What it does |
|-|-|
| `create [FILE]` | It makes the store, with an order for each `ID PRICE DATE` line of FILE, or of standard input for `-`. |
| `put ID PRICE DATE` | It stores an order, and answers `added` or `replaced`. |
| `remove ID` | It removes an order, and answers `removed` or `missing`. |
| `get ID` | It answers with the order, or with `missing`. |
| `count LOW HIGH FIRST LAST` | It counts the orders in both ranges. |
| `total LOW HIGH FIRST LAST` | It gives that count, and the exact sum of those orders' prices. |
| `list LOW HIGH FIRST LAST SKIP LIMIT` | It gives that count, and up to LIMIT (0 to 1000) of those orders after the first SKIP. They go from the cheapest up, and by id where prices tie. |
| `purge LOW HIGH FIRST LAST` | It removes all of those orders in one edit, and answers `removed=N`. |
| `scan LOW HIGH FIRST LAST` | It counts by reading every order, for comparison. |
| `status` | It says how many orders there are, and how any rebuild is going. |
| `rebuild [STEPS]` | It finishes all rebuilding, or takes that many steps of about a page each. |
| `check` | It verifies every page, count and sum, and that no page has leaked. |
| `session` | It reads the requests from `put` to `check` on standard input, and answers each line with a line. |

A dashboard should keep a session open. That keeps its cache, and shares one commit among the edits
that arrive together. The cache holds 32,768 pages of up to about 4 KB, unless you set
`--cache-pages`.

When edits make a branch of the store's tree lopsided, a replacement is built and switched in. Each
edit does a little of that, and so does a session while no request is waiting. To watch it happen in
a small store, create the store with `--page-orders 4`.

An edit is durable once it has been answered. After a kill or a disk error, one that wasn't answered
is either wholly there or not at all, and it's safe to send again. The exit code is 1 for a refusal
or a bad line, 2 for a bad command line, 3 for a damaged store, and 4 for a failed read or write.

Any number of runs may read a store together, but an edit or a session has it alone. A run gives up
once it has waited 10 s. To back up a store, copy its whole folder while nothing is editing it.
Don't use hard links, as `cp -al` does, since a store can't be edited while one of its files has a
second name.

A store in an earlier format is read as it is. Its first edit or session converts it, and the
release that made it then calls it damaged. NOTES.md has the finer rules.

## Speed
These figures are for a shop with 2,000,000 orders, on a machine with four cores and with the files
cached. `python3 bench/load.py tmp/rangetree /tmp/load` measures them.

- Creating the store takes 0.1 s and 33 MB of memory, and its page file is 49 MB.
- Piped to a session, a count takes about 0.6 µs, and a total or a list of 50 orders about 6 µs.
  Each takes about 1 ms as a command of its own.
- A session answers 300,000 piped requests, a fifth of them edits, in 0.4 s.
- Purging 1,000,000 of the orders takes 1.6 s and 7.5 MB of memory, with `--cache-pages 500`.

## Limits
- A purge can need much more disk than the page file's size. Purging the cheapest 60% of a 66 MB
  store took a journal of 109 MB, and grew the page file to 114 MB.
- A purge can be somewhat slower than sending a session its removals, with small pages or in a very
  large store.
- `create` deletes any `pages.new` in the store's folder, even if that's its input.
- Rebuilding a large branch takes spare pages. They're reused, but the page file never shrinks. One
  store got 200 orders a day and kept the last 730 days, with prices that rose 5% a year. It went
  from 5.7 MB at 3 years to 17 MB at 20, and was 18 MB at 80, with about 8 MB in use.

## What's proved, and what's only tested
A store keeps a tree by price, in which each branch has a tree by date with a count and a sum for
each day of its cheaper side. It also keeps a tree by id. The price tree is *sound* if its orders
are sorted, each is on the right side of every branch, and those counts and sums are right. A count
reuses some figures from the count before, so in a *sound store* those have to be right too.

**It's only tested that making a store, an edit or a rebuild leaves it sound, and holding just the
orders that it should.** A model test checks that on real stores. No proof rules out a panic, or a
call that never ends.

These rules are proved:
- In a sound store, a count, a total and a list are exactly what a full scan of the price tree's
  orders gives, during a rebuild too.
- Each lookup that a count or a total makes in the price tree scans at most one page of orders.
- An edit of a sorted page of orders changes just that order, and leaves the page sorted.
- Each edit is given to both the tree by id and the price tree, and no commit comes in the middle of
  it. No answer is printed until a commit has followed each edit.
- A commit of any edits syncs the journal before it succeeds. The journal never writes in a 4 KB
  block that holds part of its log.
- Changed pages are copied to the page file only once the journal has sealed them as complete, and
  that file is synced before a new journal starts.
- A page that's read from either file is used only if it has the right checksum and page number. In
  today's format, one from the page file also has to have the checksum that the journal gives for
  it.
- A purge makes only removals, and its answer is how many it made. It ends only when a list of its
  ranges is empty. That each order is within those ranges is checked on every call.
- Going by the sizes that the branches record, a rebuild starts only on a lopsided branch, and goes
  on only while none above it is lopsided. Its replacement is switched in only when no edit that was
  noted for it is left.
- `check` passes only if each page but the header is named exactly once, as the root, as a spare
  page or by another page.

The rest is only tested, including these things:
- A kill, a power cut or a disk error leaves all of an edit or none, keeps each answered edit, and
  leaves the old branch or its whole replacement. Those faults are simulated, and scripts also kill
  real sessions.
- No page is leaked, and days whose orders have gone take no room.
- The loss of any commit but the last is reported, and so is a page from another moment. Two such
  pages could share a checksum, with a chance of one in four billion.
- The branches record their sizes rightly, a rebuild finishes, and the tree stays shallow.
- A query visits few pages, no sum overflows, and a purge leaves the other orders alone.
- Runs take turns fairly, and no run in a linked copy changes the original.
- Requests are read rightly, answers are printed rightly, and `get` and `scan` find what they
  should.
- A store in an earlier format is read and converted rightly. Until it's converted, a page from
  another moment may go unnoticed there.

Time and memory are only measured. To run the proofs and the tests, use `stet prove --thorough` and
`stet test --thorough --scripts`.

## Finding your way in the code
These are the modules in src/, from the bottom up. The larger ones have their parts in a folder of
the same name, and src/end_to_end/ has the command's tests by subject.

| Modules | Their job |
|-|-|
| formats, first_format | They list the five formats, and read the first. |
| block, slots, page_checksums, journal, turns, storage | They keep checksummed pages in files, with commits, recovery and locking. |
| orders, column, rows, tally, sums | They pack orders, and the counts and sums of days. |
| page_format, cache, pager | They say what pages hold, cache them, and reuse the spare ones. |
| counted_tree, date_tree, price_tree | They are the three kinds of tree. |
| balance, builder, rebuild | They say when a branch is lopsided, and replace it. |
| order_file, slabs, bulk | They make a new store, on every core. |
| store, corners, reports | They put those together as the engine. |
| snapshot | It tells the proofs what a sound tree is. |
| plain_lines, requests, session, main | They are the command. |
