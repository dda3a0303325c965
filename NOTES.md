# Notes

## Open questions about the spec
- Is it acceptable that some batches slowed by more than a tenth? To keep rule 16, `--sync-once`
  makes two more syncs, and one each time it needs more room, which it fills with zeros. On a disk
  that syncs in 0.1 ms, a batch of under 2,000 lines takes 0.1 to 1.3 ms longer (12 to 33%), and
  one that loads the largest pages takes a third longer. On a slower disk, a short batch loses more.
  A line that changes nothing takes about 1 µs longer (40%), to check the file's name. Single
  commands, ordinary batches and a year's load with the default sizes are within a tenth.

## Rules that must always hold
1. No operation, including a scan, a check, a drop, a move or recovery, holds more than two pages in
   memory, or a list of pages or keys.
2. A record that was reported as stored is still there after a kill at any moment, even during
   recovery. A power cut counts as a kill, even if it tears a write, within README.md's limit on the
   32-bit hash. A change that was cut short happens completely or not at all. Only
   `batch --sync-once` gives this up, for power cuts and failed syncs, until it prints its `ok` or a
   later writer succeeds.
3. I get back exactly the records that I stored and haven't deleted or dropped, in key order, each
   under the key that I last gave it.
4. A node is split only if this insert would overflow it, and refilled only if this delete would
   underfill it. That's judged on the tree as it stands before the operation. A drop splits nothing,
   and refills a node only if what it's about to remove would underfill it. A move splits only what
   inserting its new key would, and refills only what deleting its old key would. Within one leaf,
   it does neither.
5. No page is ever lost or used twice, and the file grows only when no page is free.
6. The trace shows every buffer load.
7. A damaged page is reported, and never passed off as my records.
8. Wherever a batch's input is cut off, the file ends up with just the changes of the whole lines
   before the cut.
9. Every line that a batch acknowledged is durable, however the batch ends.
10. Unless damage stops it, a drop removes all of its range or none of it, wherever it or its
    recovery is killed. If a page that holds part of the range is damaged, it removes nothing.
11. A drop never loses or changes a record outside its range, or one that's stored after it. Even if
    damage or an unreadable page stops it, I can still read every record outside its range that I
    could read before, except for README.md's limit on a damaged staging slot.
12. A drop never lengthens the file, and its work grows only with the pages in its range and the
    height of the tree.
13. A moved record keeps its value byte for byte, and no other record changes. Wherever a move is
    cut short, the record has one of its two keys, and never both or neither.
14. A move that's refused, because its key is missing or its new key is taken, changes nothing.
15. A change that meets an out-of-date page costs me no other record that I could read before.
16. Whatever is acknowledged is durable, in the file that I named.
17. A full disk never keeps me from reading my records.

## Other rules that a user would notice
- A record is a signed 64-bit key and a short value, whose largest size is chosen when the file is
  created.
- A deleted, dropped or replaced value is erased from its page, but may stay in a staging slot.
- A full branch is split only if a split below would reach it. A branch may be refilled for a merge
  that then becomes a borrow, since the refill can give its thin child a richer sibling.
- Every node but the root is at least a quarter full, and has at least two entries.
- A split divides a node in half, but leaves three quarters behind if the new key is past its end.
- A thin node merges with its sibling if the sibling is thin too, or if they fit in three quarters
  of a page. Otherwise they share their entries evenly.
- A drop frees a leaf that's wholly in its range without refilling it. A leaf at either end gives up
  what it can spare, and is refilled only if it still has records to lose.
- A page holds part of a drop's range if a scan of that range would load it, even if none of its
  records is in the range. `--dry-run` reports damage to those pages too.
- A change treats a node as damaged if its keys don't fit its place in the tree, even where `get` or
  `scan` can still read through it.
- A drop that damage stops is over. The command that was running or recovering it exits with 4 and
  does nothing more, even if it's a reader, and later commands don't take it up again.
- A page is unreadable if a disk error fails two reads of it, while the header can still be read. A
  drop that's under way treats it as damaged. Otherwise the command names it, and exits with 3.
- An old file that has no room for a drop still takes `--dry-run`, and a drop that finds no records.
- A move refills before it splits, so it can use the pages that it frees, and may not need to split.
- If a move's merge fills a branch, the merge below that it was made for never becomes a borrow.
- Moving a missing key to itself is refused as missing.
- The file doesn't shrink when records are deleted or dropped.
- Putting the value that a key already has, or deleting a missing key, succeeds and changes nothing.
- A command that fails with exit code 3 or is killed may still have made its change.
- A batch isn't one transaction. It stops at the first line that fails or that it refuses, including
  a blank one, and keeps and acknowledges those before it. With `--sync-once`, its one `ok N`
  counts only those, even if that's 0.
- A `--sync-once` batch prints no `ok` if the disk won't take the few bytes that mark it as over.
- While a `--sync-once` batch is adding pages, it sets room aside at the end of the file. It gives
  that back as it ends, or else the next writer does.
- After a `--sync-once` batch is killed or its sync fails, the next writer first writes every page
  again, apart from any that's damaged or unreadable. A reader doesn't.
- A batch's line of more than 65,536 bytes, counting its line break, is refused as too long, even if
  it's also unfinished.
- A batch skips a UTF-8 byte-order mark at the start of its input.
- Reading a file that needs recovery takes permission to write it.
- On a full disk, an insert or a move that needs a new page fails, and the record that was to move
  keeps its key. Reads, deletes, drops and other puts and moves go on. Recovery undoes a split that
  it has no room to finish.
- If the disk has no room even to change a page in place, a reader finds the records that recovery
  would leave, and such readers take turns. `check` and `pages` then still count and show the
  records that an unfinished drop has yet to remove.
- Pages that an older build sealed with a CRC-32C can still be read, and get the hash when they next
  change. An older build reports such a changed page as damaged.
- A build from before drops can't open a file that this one created, or one with a drop under way.
- An older build that can open a file also recovers a move that was cut short in it, which its trace
  calls a put.
- A writer checks its file's name once it has the lock, before each acknowledgement and as it ends.
  So a change that it then refuses to acknowledge may be in the file that was renamed. A mount on
  top of the file may only be noticed as a batch ends.
- A writer doesn't notice a program that ignores the lock and writes into the file, as `cp` does,
  and the file may then be damaged.
- `create` never replaces a file. If it's killed, the file is either missing or usable.
