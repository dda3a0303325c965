# Reviews

## 2027-01-09, of 7d2dbe2

Two bugs. Neither shows in a sound file that only twobuf touches.

### Bugs

**1. With one out-of-date page in the file, a put or a delete can make every record unreadable.**

    twobuf create f --page-size 64 --value-size 4
    printf 'put %s x\n' 10 20 30 40 | twobuf batch f
    cp f old
    twobuf put f 0 x
    dd if=old of=f bs=64 skip=5 seek=5 count=1 conv=notrunc   # page 1 goes back to its old image
    twobuf get f 30      # x
    twobuf put f 11 x    # exits with 4. `delete f 40` does the same harm
    twobuf get f 30

- Right answer: the put may exit with 4, but the last `get` still prints `x`. That record was
  committed, its page is sound, and nothing was killed. `check` and `scan` already report page 1 as
  damaged, and `move f 40 11` and `drop f --from 40` exit with 4 and leave 30 readable.
- What it did: that `get`, and every later command, exits with 4 and says "a change was cut short,
  and the pages that would finish it are damaged". The file never opens again.
- It takes no faulty disk. I backed up 525,600 records with `cp`, with the default sizes, while a
  batch was putting random keys. All 263 records that I sampled could be read from the copy. I then
  repeated the batch's acknowledged puts on the copy, as a user would after restoring it, and none
  could be read. That happened in 6 tries of 6.
- In a random search, 3 deletes in such files also exited with 0 and left other records unreadable.

**2. A writer doesn't notice that its file was replaced or removed, if the old file still has a
name.**

    twobuf create f; twobuf create new
    (echo 'put 1 a'; sleep 1; mv f f.old; mv new f; echo 'put 2 b') | twobuf batch f
    twobuf get f 2

- Right answer: the batch exits with 3 and doesn't print `ok 2`, as it does after a plain
  `mv new f`. NOTES.md says "A writer fails with exit code 3 if its file is removed or replaced."
- What it did: it printed `ok 2` and exited with 0, and `get` says that no record has the key 2. The
  record went into `f.old`.
- The same happens with `--sync-once`, after `ln f backup; mv new f` or `ln f backup; rm f`, and to
  a `put` that's waiting for the lock while the files are swapped.

### Gaps, for the owner to decide

- **An out-of-date page can be passed off as my records.** Put `old` and then `new` under one key,
  and restore the leaf's first image: `get` prints `old`, and `check` passes. In bug 1's file,
  `get f 0` says that there's no such record, though `scan` reports that leaf as damaged. README.md
  trusts the disk, but nothing warns that a `cp` of a file in use gives such pages, or says how to
  back one up. Should it?
- **A kill and a damaged intent leave half a change, with no warning.** In a file like bug 1's with
  the keys 10 to 60, kill `move f 60 5` just before its fifth write, and change byte 60. `scan`
  exits with 0 and lists both 5 and 60, and only `check` objects. README.md's limits name a damaged
  staging slot, which is reported, but not this. Is it a limit too?
- **One bad byte in the counters** (byte 33, say) stops every command with exit code 4, though all
  the pages are sound, and no command can get the records out. Is that acceptable?
- **`scan f | ... | batch f` can fail as busy.** It worked with 5 records. With 50,000 the batch
  waited out `--wait`, exited with 3 and changed nothing. That follows from the locks, but README.md
  doesn't show a way round it.
- **A trace that can't be written is lost silently.** `--trace put f 1 x 2>/dev/full` exits with 0.

A damaged staging slot in a half-copied move did what README.md says, and the owner has accepted it.

### Tried, with nothing found

- 9.7 million random puts, deletes, moves and drops against a model, in 1,591 files of mixed sizes,
  with the extreme keys and raw bytes in values. Scans, counts and `check` all agreed.
- 51,900 puts, deletes and moves in small pages, each compared with the splits and refills that the
  tree from before it called for.
- 9,000 power cuts, made by dropping and tearing the built program's unsynced writes, some of them
  during recovery. 1,500 changes to files from two older builds, with a real kill set at a random
  write.
- 782 files with a flipped bit or cut short: no wrong scan, no panic, and later changes cost no
  other record.
- Odd keys, values, options and file names, links, closed and full streams, a limit on the file's
  size, signals, and four writers or creators at once.
- A year of records, and the smallest and largest pages and values. The slowest run was 300,000
  puts into pages of 64 KB with `--sync-once`, at 15 s on a file in memory.
