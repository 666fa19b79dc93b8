# rangetree

A storage engine that counts the orders within both a price range and a date range, without visiting
them. It keeps a tree by price in which every branch owns a counted tree by date. When edits make a
branch lopsided, a replacement is built in spare pages, caught up and switched in.

## Using it
Build it with `stet build -o tmp/rangetree`, and put that file on your PATH.

    $ printf '1 1999 2027-01-05\n2 4500 2027-02-14\n' > orders.txt
    $ rangetree shop create orders.txt
    $ rangetree shop put 3 2500 2027-01-20
    added
    $ rangetree shop count 1000 3000 2027-01-01 2027-01-31
    2
    $ printf 'remove 1\ncount 1000 3000 2027-01-01 2027-01-31\nstatus\n' | rangetree shop session
    removed
    1
    orders=2 rebuild=none

An order is an id, a price in whole units such as cents, and a date. Ranges include both ends.

| `rangetree STORE …` | What it does |
|-|-|
| `create [FILE]` | Makes the store, with an order for each `ID PRICE DATE` line of FILE, or of standard input for `-` |
| `put ID PRICE DATE` | Answers `added` or `replaced` |
| `remove ID` | Answers `removed` or `missing` |
| `get ID` | Answers with the order, or `missing` |
| `count LOW HIGH FIRST LAST` | Counts by the range tree |
| `scan LOW HIGH FIRST LAST` | Counts by reading every order, for comparison |
| `status` | Gives the rebuild's phase, its branch's orders, and how many edits it's behind |
| `rebuild [STEPS]` | Finishes all rebuilding, or takes that many steps, of about a page each |
| `check` | Verifies every page and tree, and that no page has leaked |
| `session` | Reads requests like those from `put` to `check`, and answers each line with a line |

A dashboard should keep a session open. That keeps its cache, shares one commit among the edits that
arrive together, and rebuilds while no request is waiting. Each edit also does a small share of any
rebuild, so a store that's never idle stays in shape too. To watch rebuilds in a small store, create
it with `--page-orders 4`.

An edit is durable once it has been answered. After a kill or a disk error, one that wasn't answered
is either wholly there or not at all, and it's safe to send again. The exit code is 1 for a refusal
or a bad line, 2 for a bad command line, 3 for a damaged store, and 4 for a failed read or write.

On one machine, with a million random orders and the default cache (about 160 MB, `--cache-pages`),
`create` took 2 s and made 515 MB of pages. A session then did 13,000 counts or 3,000 puts a second.

## How it's built
From the bottom up, in src/:

| Modules | Their job |
|-|-|
| block, journal, storage | Checksummed 4 KB pages, atomic commits, checkpoints and recovery |
| layout, pager | What pages hold, the cache, and the spare pages |
| counted_tree, price_tree | The two kinds of tree, and counting |
| balance, builder, rebuild | When a branch is rebuilt, and how |
| store | Edits to all the trees, and the pace of a rebuild |
| requests, session, main | The command |

## What's proved, and what's tested
**Proved:**
- A put, a removal or a step of a rebuild never commits by itself, and a batch's answers are
  returned only if a commit followed its edits.
- Adding a page or a commit to the journal never writes over an earlier commit.
- A sync follows a commit's write before it succeeds, and follows a checkpoint's writes before it
  starts a new journal. That the right bytes go to the right files is only tested.
- A range of prices is judged wholly inside or outside the rectangle only if every price in it is.
- The rule for a lopsided branch is the one in NOTES.md. The builder's rule for dividing orders
  never gives a branch that breaks it, and its merge of two pages loses and repeats no order.
- A rebuild hands over its replacement only when none of the edits that it noted is left.

**Only tested:**
- That every count equals a full scan, in each phase of a rebuild too, and visits few pages.
- That the highest lopsided branch is the one rebuilt, and that the tree stays shallow.
- That a kill, a power cut or a disk error leaves all of an edit or none, leaves the old branch or
  its whole replacement, and leaks no page. Those are simulated, and a script kills real sessions.

**Checked as it runs:** each page's checksum and number, whenever it's read from a file, and that a
replacement has as many orders as the branch that it replaces.
