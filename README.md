# rangetree

A storage engine that counts the orders within both a price range and a date range, without visiting
them. It also adds up their prices, lists them a page at a time, and purges them. It keeps a tree by
price in which every branch owns a counted tree by date. When edits make a branch lopsided, a
replacement is built in spare pages, caught up and switched in.

## Using it
Build it with `stet build -o tmp/rangetree`, and put that file on your PATH.

    $ printf '1 1999 2027-01-05\n2 4500 2027-02-14\n' > orders.txt
    $ rangetree shop create orders.txt
    $ rangetree shop put 3 2500 2027-01-20
    added
    $ rangetree shop count 1000 3000 2027-01-01 2027-01-31
    2
    $ rangetree shop total 1000 3000 2027-01-01 2027-01-31
    orders=2 sum=4499
    $ rangetree shop list 1000 3000 2027-01-01 2027-01-31 0 50
    orders=2; 1 1999 2027-01-05; 3 2500 2027-01-20
    $ printf 'remove 1\ncount 1000 3000 2027-01-01 2027-01-31\nstatus\n' | rangetree shop session
    removed
    1
    orders=2 rebuild=none
    $ rangetree shop purge 0 9999 2027-01-01 2027-01-31
    removed=1

An order is an id, a price in whole units such as cents, and a date. Ranges include both ends.

| `rangetree STORE …` | What it does |
|-|-|
| `create [FILE]` | Makes the store, with an order for each `ID PRICE DATE` line of FILE, or of standard input for `-` |
| `put ID PRICE DATE` | Answers `added` or `replaced` |
| `remove ID` | Answers `removed` or `missing` |
| `purge LOW HIGH FIRST LAST` | Removes every order that `count` would find, and answers `removed=N` |
| `get ID` | Answers with the order, or `missing` |
| `count LOW HIGH FIRST LAST` | Counts by the range tree |
| `total LOW HIGH FIRST LAST` | Gives the count, and the exact sum of those orders' prices |
| `list LOW HIGH FIRST LAST SKIP LIMIT` | Gives the count, and then up to LIMIT of those orders (0 to 1000) after the first SKIP, from the cheapest up and by id where prices tie |
| `scan LOW HIGH FIRST LAST` | Counts by reading every order, for comparison |
| `status` | Gives the rebuild's phase, its branch's orders, and how many edits it's behind |
| `rebuild [STEPS]` | Finishes all rebuilding, or takes that many steps, of about a page each |
| `check` | Verifies every page and tree, and that no page has leaked |
| `session` | Reads requests like those from `put` to `check`, and answers each line with a line |

A dashboard should keep a session open. That keeps its cache, shares one commit among the edits that
arrive together, and rebuilds while no request is waiting. Each edit also does a small share of any
rebuild, so a store that's never idle stays in shape too. To watch rebuilds in a small store, create
it with `--page-orders 4`.

An edit is durable once it has been answered. After a kill or a disk error, one that wasn't answered
is either wholly there or not at all, and it's safe to send again. The exit code is 1 for a refusal
or a bad line, 2 for a bad command line, 3 for a damaged store, and 4 for a failed read or write.
A journal that's cut short or wiped counts as damaged, if that loses any commit but the last.
So does a page that's older or newer than its journal expects, as after a dropped write, or in a
backup that was copied during an edit. `check` reports that, as does any run that needs the page.

A purge is one edit, however many orders it removes. Until it's committed, the journal needs room on
the disk for each page that it changes, which can be about as much as the page file.

Readers share a store, and an edit or a session has it alone. While one of those is waiting, runs
that start later wait behind it. Each gives up after 10 s, and holds up nobody after that, even if
it's suspended.

An edit or a session is refused while one of the store's files has a second name, as after `cp -al`.
Both stores can still be read. To take a snapshot that leaves the store editable, copy the files.

A store that an earlier release made is read as it is, so a page from another moment may go
unnoticed there. If it has no sums, a total reads every order, and so does a list in the first
format. The first edit or session converts it, by making it anew beside the old page file.
After that, the earlier release can't open it, and calls it damaged.

## Speed
`python3 bench/load.py tmp/rangetree /tmp/load` times a shop with 2,000,000 orders, and then a
session of 400,000 requests, a fifth of them edits. On one machine with four cores:

| | Now | Before it kept sums |
|-|-|-|
| The page file | 49 MB | 37 MB |
| `create` | 0.09 s, in 32 MB of memory | 0.08 s, in 30 MB |
| The 300,000 requests that are piped in bulk | 0.36 s, in 32 MB | 0.33 s, in 29 MB |
| The 100,000 that each wait for an answer | 3.2 s | 3.0 s |

The last is nearly all the system's own time, to wake each side of the pipe and to sync each edit.
The cache holds at most 32,768 pages, or what `--cache-pages` says, at up to about 4 KB each.

It then times each kind of query on that store. These are all the best of several runs, with the
files cached, on a noisy machine.

| | Piped to a session | As a command |
|-|-|-|
| A count | 0.6 µs | 1.0 ms |
| A total | 5 µs | 1.0 ms |
| A list of 50 orders, whether the first, the middle or the last | 6 µs | 1.0 ms |

Last, it purges the older half of that shop, which is 1,000,914 of its 2,000,000 orders. It also
pipes a session a `remove` for each of them, in the order that `list` gives.

| | One purge | Single removals |
|-|-|-|
| With `--cache-pages 500` | 1.3 s, in 7.5 MB of memory | 2.4 s, in 8.9 MB |
| With the default cache | 0.9 s, in 23 MB | 1.1 s, in 24 MB |

Other purges, measured by hand with `--cache-pages 500`:
- If prices and dates are spread evenly, purging half by date takes 3.9 s and 7 MB, against 10 s for
  the removals. Purging half by price takes 6.4 s and 8 MB, against 14 s.
- Purging all of 20,000,000 orders takes 36 s and 11 MB.
- Five orders take 4 ms as a command. Up to a few thousand take as long as their removals do, since
  the time goes to writing the same pages.
- With `--page-orders 4`, finding the orders costs more than is saved. Purging half of 200,000 takes
  14 s and 13 MB, against 12 s and 7 MB. With 16 to a page, the purge is the quicker.

The other costs of the sums, measured by hand on 2,000,000 orders:
- Puts with random prices and dates, piped in bulk, take 7.0 µs each, up from 5.4 µs. Redoing 7,900
  of them after a kill takes 0.13 s, up from 0.11 s.
- The shop's counts are from 0 to 9% slower. With prices and dates that are spread evenly, counts
  are 5 to 14% slower, and the page file is 30 to 50% larger. If the prices take 62 bits, those
  become 31% and 73%, since wide sums split the date trees' leaves.
- Converting a store with no sums takes 0.1 s and 36 MB. Until then, a total takes 10 ms.

Larger stores, measured by hand with rising ids and random prices:

| Orders | `create`, in processor time | A count, as a command | A put, as a command |
|-|-|-|-|
| 2,000,000 | 0.25 s | 1.0 ms | 2.6 ms |
| 25,000,000 | 3 s | 1.0 ms | 4.7 ms |
| 100,000,000 | 13 s | 1.2 ms | 19 ms |

A conversion takes about as long as `create`, and slow/create.py checks how that grows. A put as a
command ends with a checkpoint, which writes every page's checksum. Without those it took 2.5, 2.9
and 8.3 ms. A session shares a checkpoint among many edits, unless they overflow its cache.

A store that gets 200 orders a day, and keeps the last 730 days, has a page file of 7.5 MB after 3
years, 8.0 MB after 20 and 8.1 MB after 60. Removing the emptied days makes a large purge by date
up to 15% slower than the times above.

Each commit writes at least two 4 KB blocks, so that a power cut can't harm an earlier commit, and
the loss of one is noticed. That costs 30 to 55 µs for each edit that's waited for, against the
release that wrote one 512-byte sector. On a busy disk, the requests that wait took 7 to 40 s.

## How it's built
- **A count is four corners.** A corner is the orders up to a price and up to a day. It follows one
  path of the price tree, looks the day up in the date tree of each branch whose cheap side it takes
  in, and scans one page at the bottom. A slider's step leaves two corners as they were.
- **A date tree keeps a count and a sum for each day** of its branch's cheap side, and not the
  orders. A leaf's sums have a page of their own, which a count doesn't read. A day goes with its
  last order, and a page that's down to a quarter is joined with its neighbor.
- **A total is the same four corners,** with their sums, in 128 bits.
- **A list goes straight to its position.** At each branch, the date tree says how many orders on
  those days are on the cheap side, and so which sides have any of the ones that are wanted.
- **A purge lists 64 orders at a time,** and removes each as `remove` would, with its share of any
  rebuild. Only the rectangle is logged. If that would take long to redo, it's a checkpoint instead.
- **Pages are packed.** Each number takes as few bytes as the spread of its page needs, in memory
  too, so a page usually holds 500 orders or more.
- **A commit is one entry in the journal's log,** a mark of where the log now ends, and one sync.
  There are two marks, which take turns. The changed pages follow at a checkpoint. After a kill, the
  next run redoes the log. A stamp in the page file's first page says which journal it goes with.
- **The journal has the checksum of each page** that it goes with, and a page that's read has to
  match. A reader loads those a block at a time. Each checkpoint writes them all, at 4 bytes a page.

From the bottom up, in src/:

| Modules | Their job |
|-|-|
| block, journal, slots, versions, storage | Checksummed 4 KB pages, atomic commits, checkpoints and recovery |
| turns | The store's lock, and the line of editors that wait for it |
| column, rows, tally, sums | Packed numbers, orders, and counts and sums by day |
| page_format, cache, pager | What pages hold, the cache, and the spare pages |
| counted_tree, date_tree, price_tree | The three kinds of tree, a corner's count and sum, and finding a list's orders |
| balance, builder, rebuild | When a branch is rebuilt, and how |
| order_file, slabs, bulk | Making a new store, on every core |
| store, corners | Edits to all the trees, the pace of a rebuild, and the last count's corners |
| snapshot | For the proofs: what the pages hold, and when their trees are sound |
| old_store | Reading a store in the first format |
| plain_lines, requests, session, main | The command |

## What's proved, and what's tested
The proofs cover what's done within a page, reading a tree, and the order of an edit's steps. **It's
only tested that making a store, an edit or a rebuild leaves the trees sound, and holding just the
orders that they should.** The model test checks that on real stores.

The price tree is *sound* if its orders are sorted, each is on the right side of every branch, and
each date tree counts and adds up just its branch's cheap side (src/snapshot.stet). A count also
reuses the corners of the one before. In a *sound store*, the price tree is sound and those corners
are right.

No proof rules out a panic, or a call that never ends. Reading a request and printing its answer are
only tested. So is the use of an earlier release's store, and its conversion.

### Counts
**Proved:**
- In a sound store, a count equals a full scan of the price tree's orders, during a rebuild too.
- The reused corners start out right, and stay so through each count, and through each edit that
  changes just its own order.
- A corner scans at most one page of orders.
- Packed numbers read back as they were put in, after any insert or removal. An edit of a sorted
  page of orders changes just that order, and leaves the page sorted.
- Counting orders by day, or merging two such counts, loses no order and repeats no day.
- A page of days gives the right count up to every day. It still does after an edit, unless that
  takes more orders from a day than it has, and after a day with no orders is removed.
- An edit is given to both the tree by id and the price tree. At each branch on its way, it's given
  to the date tree just if the order is on the cheap side.

**Only tested:** that the cache gives back the latest version of a page; splitting and joining
pages, and that each fits in its block; that days with no orders take no room; `get` and `scan`;
that a count visits few pages; that the quick parsers, and making a store on several cores, give
what the plain ways do; and that making a store sorts each order only a few times.

### Totals and lists
**Proved:**
- In a sound store, a total's count and sum are exactly a full scan's, during a rebuild too.
- A corner's sum scans at most one page of orders, and a total of a store with sums never falls back
  on reading them all.
- In a sound store, a list has a full scan's count, and just the orders that SKIP and LIMIT choose.
  It looks for those only in pages that have some of them.
- Packed sums read back as they were put in, after any insert, change or removal. Counting some
  orders' days, or merging two lists of days, keeps the sum up to every day.
- Each edit that's given to a date tree comes with its order's price, negated for a removal.

**Only tested:** that a leaf's sums stay in step with its days through edits, splits and rebuilds;
that a total or a list reads no other page of orders, which is tested by spoiling all the others;
that no sum overflows; and that `check` finds a wrong sum.

### Purges
**Proved:**
- A purge makes only removals, and its answer is how many it made.
- It ends only when a list of its rectangle is empty. If the store is still sound then, the price
  tree has no order left there.
- However many orders it removes, it gives the log only its rectangle.

**Checked on every call:** that each order is in the rectangle, before it's removed. It's proved
that no removal gets past that check.

**Only tested:** that the other orders are left alone; that the answer is what a count would have
given; that a purged id is free again; and that redoing a purge after a kill removes the same
orders. Its time and memory are only measured.

### Commits
A checkpoint writes the changed pages to the journal, *seals* them as complete, and then copies them
to the page file. A *draft* is a new store's page file, before it's put in place.

**Proved:**
- No commit comes in the middle of a put, a removal, a purge or a step of a rebuild. No answer is
  printed until a commit has followed each edit.
- A commit takes every edit since the last one. It either logs them all in one entry, or makes a
  checkpoint.
- An entry is written whole at the end of the journal's log, which then moves past it. Reading there
  finds it again, if the file still holds it.
- The journal never writes in a 4 KB block that holds part of its log. Before the log, it only
  writes one of the marks, while the other has the log's end.
- Each entry is written with a mark of its end. A journal in today's format is only opened if its log
  reaches one of the marks that were read from it.
- The journal is synced after an entry or a seal is written to it, before that commit succeeds.
- Pages are copied to the page file only from a sealed journal, each to its own place. That file, or
  a new store's draft, is synced before a new journal starts. The folder is synced after a draft
  is made in it.
- A checkpoint writes and syncs the page file's first page before it changes any other.
- Each page that's read from either file has the right checksum, and is labeled as that page.
- A new or converted store's journal gives a checksum for each page, and so does the journal that a
  checkpoint puts in its place. A page from the page file is then only used if it has that checksum.

**Only tested:** that a checkpoint holds every changed page; recovery, and redoing the log; and so
that a kill, a power cut or a disk error leaves all of an edit or none, and the old branch or its
whole replacement. Those are simulated, with power cuts that harm whole blocks, and a script kills
real sessions. It's also only tested:
- That a mark reads back as it was written, and so that a journal which has lost any commit but the
  last is reported, with no file changed.
- The locks, that later readers never keep a waiting edit out, and that a suspended run loses its
  place in line after 10 s.
- That the journal gives the checksum of each page's latest version, and so that a page from another
  moment is reported. Two versions could share a checksum, with a chance of one in four billion.
- That a journal is refused beside another page file. It may not be in an earlier release's store.
- That an edit is refused if a file has a hard link, and so that no run in a copy changes the
  original.
- That a run leaves alone a store that's put in its own store's place, and that `check` reads the
  files and not only the cache.

### Rebuilds
Each branch records how many orders are on each of its sides, and the size of the largest lopsided
branch at or below it. These rules go by those records.

**Proved:**
- The rule for a lopsided branch is the one in NOTES.md, and the builder's rule for dividing orders
  never gives a branch that breaks it.
- The branch to rebuild is chosen again after each edit and each switch. A rebuild starts only on a
  lopsided branch, and goes on only while no branch above it is lopsided.
- If the records are right, there's a rebuild whenever a branch is lopsided, and a new one is of the
  largest such branch.
- A rebuild first copies the old branch. If that's sound, each step takes the orders that follow the
  last one copied, and the copy ends only when there are none.
- Each edit to the old branch is noted, unless the copy hasn't yet reached its order. A noted edit
  is crossed off only by one that undoes it, or as it's given to the replacement.
- The replacement is switched in only when no noted edit is left.

**Only tested:** that the records are right; that the trees which hold the copy and the noted edits
keep what they're given; that the builder makes an even, sound tree of the copy; that a rebuild
finishes; and that the tree stays shallow.

### Pages
**Proved:**
- Reusing a spare page takes it off the spare list, and puts the pages that it owned there. The file
  grows only if none is spare.
- A switch frees the old branch and nothing else, and a rebuild that's given up frees its own trees.
- `check` passes only if each page but the header is named exactly once, as the root, in the spare
  list or by another page.

**Only tested,** by that check: the list of pages that each kind of page names; that the trees free
just the pages that they stop using; that saving a long spare list loses none of it; and so that
every page has one owner, after a kill too.

### Checked as it runs
The checksum and the place of each page or log entry that's read from a file, and each such page's
version; that one of the journal's marks has the log's end before each commit; that each column in a
page has the bytes that it says; that a page fits in its block; that the page file's size and stamp
fit the journal, at the start and at each checkpoint; and that a replacement has as many orders as
the branch that it replaces.
