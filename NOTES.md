# Notes

## Open questions about the spec
None.

## Rules that must always hold
1. A count, a total, and the pages of a list laid end to end are exactly what a full scan of the
   orders gives, including during a rebuild and after a kill. No order is refused because of a sum.
2. A count or a total doesn't visit the orders in it, apart from the page at each end of its prices.
   A list reads no page of orders but those two, and those that hold the orders that it gives.
   On an earlier release's store, a total or a list may read every order until it's converted.
3. An edit changes all of its trees or none, and once it's answered, no kill or power cut undoes it,
   on a disk with 4 KB sectors too.
4. A purge is one edit, which removes every order in its rectangle, and no other. However many
   those are, it needs about as much memory as a session of single removals with the same cache. It
   keeps a few bytes for each page, and nothing for each order.
5. When several branches on a path are lopsided, the highest one is rebuilt.
6. A kill leaves either the old branch or its complete replacement in use.
7. No page is leaked, and none has two owners.
8. Damage is reported, and is never used for an answer. Besides a page that's harmed, that covers:
   - A page from another moment, which is older or newer than the one that goes with the journal,
     and so a page file beside another store's journal, or one from another checkpoint.
   - The loss of any commit but the last. The run that finds it changes no file.

   An earlier release's store is covered for those two from its next edit or session.
9. Readers that start after an edit began waiting never keep it out. A waiting run holds up nobody
   once its own 10 s have passed, even while it's suspended. One that has the store keeps it.
10. No run in a copy changes the store that it was copied from.
11. Days whose orders have all gone don't make a store keep growing. Take one that gets 200 orders a
    day, with random prices whose spread stays the same, and keeps the last 730 days. It stays
    within 1.5 times its size at 3 years, whether they go by `purge` or `remove`.

## Other rules
### Requests
- An order's id and price, and a list's SKIP, are signed numbers of 64 bits. A price may be
  negative, as for a refund.
- A range whose low end is above its high end has no orders to count, add up, list or purge.
- Blank lines are skipped. A session answers a bad line with `error: …`, carries on, and exits with
  1.
- A session refuses an edit on a last line that has no newline, since it may have been cut short.
- `create` makes no store if a line is bad or an id is repeated, and never replaces one.

### Trees and pages
- A branch is lopsided when one side holds more than three quarters of its orders. One with at most
  90 orders, or half of `--page-orders`, is rebuilt too.
- One branch is rebuilt at a time, the heaviest that's lopsided. It's finished even if later edits
  even it out, but is given up if a branch above it becomes lopsided.
- A rebuild is saved with each commit, and the next run carries on where the last one stopped.
- A purge does as much rebuilding as its removals would, and may likewise leave a rebuild under way.
- Without `--page-orders`, a page holds as many orders as fit, from 180 to 2,048.

### Time and memory
- Apart from the limit in README.md, a purge should be no slower than sending a session its
  removals, in the order that `list` gives.
- Four times the orders should take `create` or a conversion at most six times the work.
- `create`, `check` and a conversion hold all the orders in memory, and a list of a store in the
  first format holds those in its rectangle. Other commands hold only the cache, a few bytes for
  each page, and the answers to the requests that arrived together.
- After a kill, each run redoes the journal's log, until an edit or a session has ended normally. It
  holds that log in memory, and a reader also holds the pages that it changes, whatever its cache.

### Taking turns
- Readers change no file, and need no permission to write.
- A waiting edit or session waits only for the readers that had already begun, and for other edits
  and sessions. Runs that start later wait behind it, and go on at once if it gives up or is killed.
  A run of an earlier release has no place in that line. Runs keep it by the machine's monotonic
  clock, so those in containers with clocks of their own may not take turns in order.
- A run that's resumed after its 10 s does its work if the store is free, and is refused if not.

### A store's files
- A store is its two files together, `pages` and `journal`. If a kill cut `create` or a conversion
  short, `pages.new` may be part of it too. A `pages.new` that's left from another store is ignored,
  and stays there until a conversion replaces it.
- A run stays with the store that it opened, even if its folder is moved or a link to it is changed.
  So restart a session to have it use a new store. The folder may be a symbolic link, but its files
  may not.
- An edit or a session looks for hard links as it starts, and again once its turn has come. That
  covers a `pages.new` that's part of the store. One that has already begun carries on, and the copy
  may then be reported as damaged.
- If a session's files are replaced or copied over, it stops with exit code 4, by its next
  checkpoint at the latest, or with 3 if it first reads a page that was copied in. Its answers until
  then can't be relied on, so end it before you restore a backup.
- A conversion rebuilds all of the store, which ends a rebuild that was under way, and needs room on
  the disk for the new page file. It keeps the setting of `--page-orders`, except that 180, the
  first format's default, becomes today's default.

### Power cuts and damage
- A power cut is taken to harm, in any way, each whole aligned 4 KB block that was being written.
  That's never reported as damage.
- A power cut during `create` or a conversion leaves the store as it was, or the whole new one.
- A reader may see an edit that was never answered, and is then undone. That takes a disk that fails
  both the commit's sync and the attempt to cut it off, and a power cut before the next edit.
- After a crash, damage to the journal's last commit looks like a torn write, so that commit may be
  dropped. It's reported once an edit or a session has opened the store, or if it's to a checkpoint
  that had begun to change the page file. Damage that loses nothing may go unreported, even by
  `check`, if a power cut could have done it.
- A page's moment is told by its 32-bit checksum, so a page that hasn't changed is of every moment.
  What the page file has for a page that an unfinished checkpoint is replacing is never used, and
  only its first page is then checked.
