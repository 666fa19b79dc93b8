# Reviews

## 2027-01-09, at 0ab004c (purges)
**No bug found.** The gaps below were each seen, and are for the owner to decide.

### What was tried
- 272 random stores against a model that scans, with every kind of request. They had extreme and
  tied numbers, dates from year 1 to 9999, 4 orders to a page and up, caches from 1 page, rebuilds
  under way, and kills between commits. Every answer matched, and `check` passed.
- 1,388 kills and disk errors at single system calls of a purge, some while it converted a store
  that an earlier release had made or been killed in. Each left all of the purge or none, and it was
  safe to send again.
- Stores from four earlier builds, odd and cut-short lines, input that trickles in during a rebuild,
  Ctrl-C, a dozen runs at once, a linked folder, a store replaced in use, and a page file cut short.
- Purges of up to 2,000,000 orders, by date, by price and of one price, with `--cache-pages 500`.
  With the default page size, each took at most 10 MB, and was no slower than its removals.

### For the owner to decide, worst first
`shop` has 2,000,000 orders, with prices spread evenly below 100,000 and dates rising through 2025
to 2027. ALL is `0 99999 2000-01-01 2100-01-01`.

1. **A page file beside the wrong unfinished checkpoint gives wrong counts, with exit code 0.**
   NOTES.md names this gap, and says that a store's files may not be links. Hard links aren't refused.
   - Take a snapshot by `cp -al shop copy`, put an order in `shop`, and purge January 2025 there. No
     kill is needed. `copy count ALL` gives 1971745, which neither store ever held. Then a `put` in
     `copy` answers `added`, and **`shop` is damaged, and no longer opens.**
   - Purge a quarter, kill a `put` in its checkpoint, and restore just `pages` from before the
     purge. `count ALL` gives 1917781 and `scan ALL` gives 1835617. `check` does report it.
2. **An older version of a page passes for the latest.** Purge January 2025, and put two changed
   pages back as they were, as a disk that drops a write would. `count ALL` gives 1971744 for
   1943378, with exit code 0. `check` does report it. Does rule 7 mean to cover this?
3. **Damage to the last commit after a kill undoes an answered purge, with no warning.** A session
   answered `removed=984` and was killed. With one byte of that commit changed, the 984 orders were
   back, and `check` said `ok`. NOTES.md names this gap.
4. **A purge can need more disk than README.md suggests, and keeps it if it fails.** Purging prices
   0 to 60,000 of `shop`, whose page file is 66 MB, took a journal of 111 MB and grew the page file
   to 114 MB. That's 159 MB of free room, against "about as much as the page file". When writes
   were made to fail as on a full disk, no order was lost, but the journal stayed large. Later edits
   also failed, without shrinking it, until writes worked again.
5. **With small pages, a purge misses the ticket's goals for time and memory.** README.md admits
   that for 4 orders to a page, but says that the purge is the quicker with 16. That held for
   200,000 orders, and not for 1,000,000. These purge the older half with `--cache-pages 500`, on a
   noisy machine:

   | `--page-orders` | Orders | One purge | Single removals |
   |-|-|-|-|
   | 16 | 1,000,000 | 30 and 31 s, in 15 MB | 27 s both times, in 7 to 8 MB |
   | 4 | 200,000 | 20 s, in 13 MB | 12 s, in 7 MB |
6. **Keeping two years of orders doesn't keep the page file at one size.** With 200 puts a day and
   a daily purge, a store stays at 146,000 orders. Its page file is 5 MB after 2 years, 15 MB after
   10 and 27 MB after 20, with at most a page spare. `check` finds no leak.
7. **After a kill, a reader can pass `--cache-pages`.** With a purge of 250,000 orders in the log, a
   count with 500 pages took 33 MB. The release before calls a store with a purge in its log
   damaged. NOTES.md and README.md name these.
8. **Piping a store's `list` into its own `session` is a race.** If the session starts first, the
   list gives up after 10 s with "the store is in use", and the pipeline exits with 0.
