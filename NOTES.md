# Notes

## Rules that must always hold
1. **Two pages.** No operation, including recovery, holds more than two pages in memory, or a list
   of pages or keys.
2. **My records.** I get back exactly the records that I stored and haven't deleted or dropped, in
   key order, each with its value byte for byte and under the key that I last gave it. A change
   touches no record but its own, so a drop spares those outside its range and those stored after
   it. A move that's refused changes nothing.
3. **Durability.** Whatever is acknowledged is durable, in the file that I named, however the
   command or its batch ends. It's still there after a kill at any moment, even during recovery. A
   power cut counts as a kill, even if it tears a write, within README.md's limit on the 32-bit
   hash.
4. **All or nothing.** Wherever a change or its recovery is cut short, it happens completely or not
   at all. So a moved record has just one of its two keys, and a drop removes all of its range or
   none, unless damage stops it. Only `batch --sync-once` gives up this rule and the one before, for
   power cuts and failed syncs, until it prints its `ok` or a later writer succeeds.
5. **Whole lines.** Wherever a batch's input is cut off, the file ends up with just the changes of
   the whole lines before the cut.
6. **No needless work.** A node is split only if this insert would overflow it, and refilled only if
   this delete would underfill it. That's judged on the tree as it stands before the operation. A
   move splits only what inserting its new key would, and refills only what deleting its old key
   would. Within one leaf, it does neither. A drop splits nothing, and refills a node only if what
   it's about to remove would underfill it. Its work grows only with the pages in its range and the
   height of the tree.
7. **No wasted pages.** No page is ever lost or used twice. The file grows only when no page is
   free, and never for a drop.
8. **The trace** shows every buffer load.
9. **Damage is reported.** A damaged page is never passed off as my records. If it holds part of a
   drop's range, the drop removes nothing.
10. **Damage doesn't spread.** A change that meets an out-of-date page costs me no other record that
    I could read before. Nor does a drop that damage or an unreadable page stops, except for
    README.md's limit on a damaged staging slot.
11. **A full disk** never keeps me from reading my records.

## Other rules that a user would notice

### Commands
- Putting the value that a key already has, or deleting a missing key, succeeds and changes nothing.
- Moving a missing key to itself is refused as missing.
- A command that fails with exit code 3 or is killed may still have made its change.
- `create` never replaces a file. If it's killed, the file is either missing or usable.
- The file doesn't shrink when records are deleted or dropped.
- Reading a file that needs recovery takes permission to write it.
- A writer checks its file's name once it has the lock, before each acknowledgement and as it ends.
  So a change that it then refuses to acknowledge may be in the file that was renamed. A mount on
  top of the file may only be noticed as a batch ends.
- A writer doesn't notice a program that ignores the lock and writes into the file, as `cp` does,
  and the file may then be damaged.

### Batches
- A batch isn't one transaction. It stops at the first line that fails or that it refuses, including
  a blank one, and keeps and acknowledges those before it. With `--sync-once`, its one `ok N`
  counts only those, even if that's 0.
- A line of more than 65,536 bytes, counting its line break, is refused as too long, even if it's
  also unfinished.
- A batch skips a UTF-8 byte-order mark at the start of its input.
- A `--sync-once` batch prints no `ok` if the disk won't take the few bytes that mark it as over.
- While a `--sync-once` batch is adding pages, it sets room aside at the end of the file. It gives
  that back as it ends, or else the next writer does.
- The writer that saves every page again after a `--sync-once` batch skips any that's damaged or
  unreadable.

### Splits and refills
- Every node but the root has at least two entries, even where a quarter of a page is fewer.
- A full branch is split only if a split below would reach it. A branch may be refilled for a merge
  that then becomes a borrow, since the refill can give its thin child a richer sibling.
- A split divides a node in half, but leaves three quarters behind if the new key is past its end.
- A thin node merges with its sibling if the sibling is thin too, or if they fit in three quarters
  of a page. Otherwise they share their entries evenly.
- A drop frees a leaf that's wholly in its range without refilling it. A leaf at either end gives up
  what it can spare, and is refilled only if it still has records to lose.
- A move refills before it splits, so it can use the pages that it frees, and may not need to split.
- If a move's merge fills a branch, the merge below that it was made for never becomes a borrow.

### Damage
- A change treats a node as damaged if its keys don't fit its place in the tree, even where `get` or
  `scan` can still read through it.
- A page holds part of a drop's range if a scan of that range would load it, even if none of its
  records is in the range. `--dry-run` reports damage to those pages too.
- A drop that damage stops is over. The command that was running or recovering it exits with 4 and
  does nothing more, even if it's a reader, and later commands don't take it up again.
- A page is unreadable if a disk error fails two reads of it, while the header can still be read. A
  drop that's under way treats it as damaged. Otherwise the command names it, and exits with 3.

### A full disk
- An insert or a move that needs a new page fails, and the record that was to move keeps its key.
  Deletes, drops and other puts and moves go on.
- If the disk has no room even to change a page in place, a reader finds the records that recovery
  would leave, and such readers take turns. `check` and `pages` then still count and show the
  records that an unfinished drop has yet to remove.

### Older builds
- A page that an older build sealed with a CRC-32C gets the hash when it next changes, and that
  build then reports it as damaged.
- A build from before drops can't open a file that this one created, or one with a drop under way.
- An older build that can open a file also recovers a move that was cut short in it, which its trace
  calls a put.
- An old file that has no room for a drop takes `--dry-run`, and a drop that finds no records.
