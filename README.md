# rangetree

A storage engine that counts the orders within both a price range and a date range, without visiting
them. It keeps a tree by price in which every branch owns a counted tree by date. When edits make a
branch lopsided, a replacement is built in spare pages, caught up and switched in.

## Using it
Build it with `stet build -o tmp/rangetree`, and put that file on your PATH.

    $ printf '1 1999 2027-01-05\n2 4500 2027-02-14\n' > orders.txt
    $ rangetree shop create orders.txt
    $ rangetree shop put 3 2500 2027-01-20
    added
    $ rangetree shop count 1000 3000 2027-01-01 2027-01-31
    2
    $ printf 'remove 1\ncount 1000 3000 2027-01-01 2027-01-31\nstatus\n' | rangetree shop session
    removed
    1
    orders=2 rebuild=none

An order is an id, a price in whole units such as cents, and a date. Ranges include both ends.

| `rangetree STORE …` | What it does |
|-|-|
| `create [FILE]` | Makes the store, with an order for each `ID PRICE DATE` line of FILE, or of standard input for `-` |
| `put ID PRICE DATE` | Answers `added` or `replaced` |
| `remove ID` | Answers `removed` or `missing` |
| `get ID` | Answers with the order, or `missing` |
| `count LOW HIGH FIRST LAST` | Counts by the range tree |
| `scan LOW HIGH FIRST LAST` | Counts by reading every order, for comparison |
| `status` | Gives the rebuild's phase, its branch's orders, and how many edits it's behind |
| `rebuild [STEPS]` | Finishes all rebuilding, or takes that many steps, of about a page each |
| `check` | Verifies every page and tree, and that no page has leaked |
| `session` | Reads requests like those from `put` to `check`, and answers each line with a line |

A dashboard should keep a session open. That keeps its cache, shares one commit among the edits that
arrive together, and rebuilds while no request is waiting. Each edit also does a small share of any
rebuild, so a store that's never idle stays in shape too. To watch rebuilds in a small store, create
it with `--page-orders 4`.

An edit is durable once it has been answered. After a kill or a disk error, one that wasn't answered
is either wholly there or not at all, and it's safe to send again. The exit code is 1 for a refusal
or a bad line, 2 for a bad command line, 3 for a damaged store, and 4 for a failed read or write.

A store that an earlier release made is read as it is. The first edit or session converts it, after
which that release can't open it.

## Speed
`python3 bench/load.py tmp/rangetree /tmp/load` times a shop with 2,000,000 orders, and then a
session of 400,000 requests, a fifth of them edits. On one machine with four cores:

| | Time | Peak memory |
|-|-|-|
| `create`, which makes 37 MB of pages | 0.07 s | 30 MB |
| The 300,000 requests that are piped in bulk | 0.28 s | 29 MB |
| The 100,000 that each wait for an answer | 2.4 s | the same |

The last is nearly all the system's own time, to wake each side of the pipe and to sync each edit.
The cache holds at most 32,768 pages, or what `--cache-pages` says, at up to about 4 KB each.

## How it's built
- **A count is four corners.** A corner is the orders up to a price and up to a day. It follows one
  path of the price tree, looks the day up in the date tree of each branch whose cheap side it takes
  in, and scans one page at the bottom. A slider's step leaves two corners as they were.
- **A date tree keeps a total for each day** of its branch's cheap side, and not the orders.
- **Pages are packed.** Each number takes as few bytes as the spread of its page needs, in memory
  too, so a page usually holds 500 orders or more.
- **A commit is one entry in the journal's log,** and one sync. The changed pages follow at a
  checkpoint. After a kill, the next run redoes the log.

From the bottom up, in src/:

| Modules | Their job |
|-|-|
| block, journal, storage | Checksummed 4 KB pages, atomic commits, checkpoints and recovery |
| column, rows, tally | Packed numbers, orders and totals by day |
| page_format, cache, pager | What pages hold, the cache, and the spare pages |
| counted_tree, date_tree, price_tree | The three kinds of tree, and counting a corner |
| balance, builder, rebuild | When a branch is rebuilt, and how |
| order_file, slabs, bulk | Making a new store, on every core |
| store, corners | Edits to all the trees, the pace of a rebuild, and the last count's corners |
| old_store | Reading an earlier release's store |
| plain_lines, requests, session, main | The command |

## What's proved, and what's tested
**Proved:**
- A put, a removal or a step of a rebuild never commits by itself, and a batch's answers are
  returned only if a commit followed its edits.
- The journal never writes before the end of its log, where the earlier commits are.
- A sync follows a commit's write before it succeeds. A checkpoint commits its pages before it
  copies them, and a sync follows that, or a new store's pages, before a new journal starts. That
  the right bytes go to the right files is only tested, and so is redoing the log.
- A corner takes in a branch's cheap side only if every price that belongs there is low enough, and
  passes over its dear side only if none is. That the orders are where they belong is only tested.
- The rule for a lopsided branch is the one in NOTES.md. The builder's rule for dividing orders
  never gives a branch that breaks it. A merge of two lists of days keeps each day's total, though
  feeding it a tree's pages is only tested.
- A rebuild hands over its replacement only when none of the edits that it noted is left.

**Only tested:**
- That every count equals a full scan, in each phase of a rebuild too, and visits few pages.
- That packed numbers read back as they were, and that each page fits in its block.
- That the quick parsers, and making a store on several cores, give what the plain ways do.
- That an earlier release's store gives the same answers, and is converted wholly or not at all.
- That the highest lopsided branch is the one rebuilt, and that the tree stays shallow.
- That a kill, a power cut or a disk error leaves all of an edit or none, leaves the old branch or
  its whole replacement, and leaks no page. Those are simulated, and a script kills real sessions.

**Checked as it runs:** the checksum and the place of each page or log entry that's read from a
file, and that a replacement has as many orders as the branch that it replaces.
