# Reviews

## 2027-01-09, at 0ab004c (purges)
**No bug found.** The gaps below were each seen, and are for the owner to decide.

### What was tried
- 272 random stores against a model that scans, with every kind of request. They had extreme and
  tied numbers, dates from year 1 to 9999, 4 orders to a page and up, caches from 1 page, rebuilds
  under way, and kills between commits. Every answer matched, and `check` passed.
- 1,388 kills and disk errors at single system calls of a purge, some while it converted a store
  that an earlier release had made or been killed in. Each left all of the purge or none, and it was
  safe to send again.
- Stores from four earlier builds, odd and cut-short lines, input that trickles in during a rebuild,
  Ctrl-C, a dozen runs at once, a linked folder, a store replaced in use, and a page file cut short.
- Purges of up to 2,000,000 orders, by date, by price and of one price, with `--cache-pages 500`.
  With the default page size, each took at most 10 MB, and was no slower than its removals.

### For the owner to decide, worst first
`shop` has 2,000,000 orders, with prices spread evenly below 100,000 and dates rising through 2025
to 2027. ALL is `0 99999 2000-01-01 2100-01-01`.

1. **A page file beside the wrong unfinished checkpoint gives wrong counts, with exit code 0.**
   NOTES.md names this gap, and says that a store's files may not be links. Hard links aren't refused.
   - Take a snapshot by `cp -al shop copy`, put an order in `shop`, and purge January 2025 there. No
     kill is needed. `copy count ALL` gives 1971745, which neither store ever held. Then a `put` in
     `copy` answers `added`, and **`shop` is damaged, and no longer opens.**
   - Purge a quarter, kill a `put` in its checkpoint, and restore just `pages` from before the
     purge. `count ALL` gives 1917781 and `scan ALL` gives 1835617. `check` does report it.
2. **An older version of a page passes for the latest.** Purge January 2025, and put two changed
   pages back as they were, as a disk that drops a write would. `count ALL` gives 1971744 for
   1943378, with exit code 0. `check` does report it. Does rule 7 mean to cover this?
3. **Damage to the last commit after a kill undoes an answered purge, with no warning.** A session
   answered `removed=984` and was killed. With one byte of that commit changed, the 984 orders were
   back, and `check` said `ok`. NOTES.md names this gap.
4. **A purge can need more disk than README.md suggests, and keeps it if it fails.** Purging prices
   0 to 60,000 of `shop`, whose page file is 66 MB, took a journal of 111 MB and grew the page file
   to 114 MB. That's 159 MB of free room, against "about as much as the page file". When writes
   were made to fail as on a full disk, no order was lost, but the journal stayed large. Later edits
   also failed, without shrinking it, until writes worked again.
5. **With small pages, a purge misses the ticket's goals for time and memory.** README.md admits
   that for 4 orders to a page, but says that the purge is the quicker with 16. That held for
   200,000 orders, and not for 1,000,000. These purge the older half with `--cache-pages 500`, on a
   noisy machine:

   | `--page-orders` | Orders | One purge | Single removals |
   |-|-|-|-|
   | 16 | 1,000,000 | 30 and 31 s, in 15 MB | 27 s both times, in 7 to 8 MB |
   | 4 | 200,000 | 20 s, in 13 MB | 12 s, in 7 MB |
6. **Keeping two years of orders doesn't keep the page file at one size.** With 200 puts a day and
   a daily purge, a store stays at 146,000 orders. Its page file is 5 MB after 2 years, 15 MB after
   10 and 27 MB after 20, with at most a page spare. `check` finds no leak.
7. **After a kill, a reader can pass `--cache-pages`.** With a purge of 250,000 orders in the log, a
   count with 500 pages took 33 MB. The release before calls a store with a purge in its log
   damaged. NOTES.md and README.md name these.
8. **Piping a store's `list` into its own `session` is a race.** If the session starts first, the
   list gives up after 10 s with "the store is in use", and the pipeline exits with 0.

## 2027-01-09, at de7ad17 (`create`, large stores and waiting runs)
**One bug, in the time that a very large store takes to make.** No wrong answer, panic or lost order
was seen. This looked where the review above didn't, and its gaps still stand.

### Bug: the time of `create` grows with the square of the orders
    awk 'BEGIN { for (i = 0; i < 200000000; i++)
      printf "%d %d 2026-%02d-%02d\n", i, rand() * 1e5, i % 12 + 1, i % 28 + 1 }' > orders.txt
    rangetree shop create orders.txt

**The right answer** is a store in about half a minute or less, on four cores. Eight times the orders
should be eight to ten times the work, as it's a sort and a tree, and the page file grows just
eightfold. No limit on a store's size is given, and 2 GB of memory was enough.

**The program took two and a half minutes,** which was 84 times the work of the first eighth:

| The file's first lines | Time | Processor time, without the system's | Page file |
|-|-|-|-|
| 25,000,000 | 4 s | 7 s | 1.0 GB |
| 50,000,000 | 8 s | 25 s | 2.0 GB |
| 100,000,000 | 33 s, or 118 s on one core | 121 s | 3.9 GB |
| 200,000,000 | 150 s | 579 s | 7.9 GB |

A second file, with rising dates, took 2.3, 6.6, 28 and 122 s. The stores gave the right counts.
Converting an earlier release's store is as slow: with 100,000,000 orders, the first `put` took 32 s,
and a `status` meanwhile gave up with "the store is in use". It doesn't matter at the size of the
owner's shop, where 2,000,000 orders take 0.1 s.

### For the owner to decide
1. **In a large store with the default cache, a purge is 15 to 30% slower than its removals.**
   NOTES.md says that it should be no slower. Take 20,000,000 orders, spread as in `shop` above.
   `purge 0 99999 2025-01-01 2025-01-07` removes 127,854 in 2.2 s, against 1.9 s (medians of 12
   runs each). It made 279,000 writes, against 36,000. Purges of 2 and of 31 days were slower too.
   With `--cache-pages 500`, or with 2,000,000 orders, the purge was as quick or quicker.
2. **A waiting edit that's suspended keeps everyone out of a store that's free.** Start a `put`
   while a session is open, suspend it (as Ctrl-Z would), and end the session. `status` then fails
   after 10 s with "the store is in use". All is well once the `put` is resumed.
3. **`create` deletes any file in the folder that's named `pages.new`,** with no warning, even if
   that's the file of orders that it was given.

### What else was tried
- 200 random stores against a model that scans, each with tens of thousands of edits, and most with
  the default page size. Ids, prices and dates were packed in every width, rising, falling, tied or
  with rare outliers. They had caches from 1 page, and kills between commits. Every answer matched,
  and `check` passed.
- 2,000,000 puts into an empty store, with prices that rise, fall, spread both ways or tie, hashed
  ids, or dates over a century. None took over 16 s, or left the tree more than 18 deep.
- 239 kills and disk errors at single system calls of `create`. Each left the whole store or none.
  A killed checkpoint's temporary file was gone after the next edit.
- `create` with the same orders twice, a late bad line, a cut-short file, CRs, tabs, a byte order
  mark, signals, and one store inside another.
- Odd numbers and dates, which the command line and a session read alike, and odd store names.
- Closed and full outputs, and sessions on a terminal, a socket and a non-blocking pipe. A session
  of 6,000 edits with a cache of 3 pages leaked no memory or open file.
- Counts among up to 16 editors that never pause. None failed, or waited more than 2.2 s.
