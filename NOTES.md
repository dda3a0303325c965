# Notes

## Open questions about the spec
- **What is a record?** The spec only says "ordered records". Here a record is a signed 64-bit key,
  such as a timestamp, and a short value whose largest size is chosen when the file is created.
- **Does "a kill" include a flat battery?** On a watch it must, so a power cut that tears a write is
  treated like a kill. That costs two syncs for each change.
- **How strict is "could overflow or underfill"?** It's read in the strictest way. A full branch
  isn't split merely because an insert passes through it, but only if a split below would reach it.
  The price is a read-only look down the path before anything is prepared.

## Rules that must always hold
1. No operation, including a scan, a check or recovery, holds more than two pages in memory.
2. A record that was reported as stored is still there after a kill or a power cut at any moment,
   even during recovery. A change that was cut short happens completely or not at all.
3. I get back exactly the records that I stored and haven't deleted, in key order.
4. A node is split only if this insert would overflow it, and refilled only if this delete would
   underfill it.
5. No page is ever lost or used twice, and the file grows only when no page is free.
6. The trace shows every buffer load.
7. A damaged page is reported, and never passed off as my records.
