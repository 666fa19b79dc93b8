# Notes

## Open questions about the spec
- **What is an order?** Here it has an id, a price and a date. The id and the price are whole
  numbers of 64 bits, so give a price in cents. A negative one, as for a refund, is allowed.
- **What is the imbalance limit?** Here a branch is lopsided when one side holds more than three
  quarters of its orders.
- **What if a higher branch becomes lopsided while a lower one is being rebuilt?** Here the lower
  rebuild is given up, since the higher one replaces that branch too.
- **What does "in the background" mean for a command that exits?** Here a rebuild is saved with each
  commit. Each edit does a small share of it, a session works on it while no request is waiting, and
  the next run carries on where the last one stopped.

## Rules that must always hold
1. Every count equals a full scan of the orders, including during a rebuild.
2. An edit changes all of its trees or none, and once it's answered, no kill or power cut undoes it.
3. When several branches on a path are lopsided, the highest one is rebuilt.
4. A kill leaves either the old branch or its complete replacement in use.
5. No page is leaked, and none has two owners.
6. A count doesn't visit the orders that it counts.
7. A damaged page is reported, and is never used for an answer.
