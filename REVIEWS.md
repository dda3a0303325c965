# Reviews

## 2027-01-09, of 7d2dbe2

Two bugs. Neither shows in a sound file that only twobuf touches.

### Bugs

**1. With one out-of-date page in the file, a put or a delete can make every record unreadable.**

    twobuf create f --page-size 64 --value-size 4
    printf 'put %s x\n' 10 20 30 40 | twobuf batch f
    cp f old
    twobuf put f 0 x
    dd if=old of=f bs=64 skip=5 seek=5 count=1 conv=notrunc   # page 1 goes back to its old image
    twobuf get f 30      # x
    twobuf put f 11 x    # exits with 4. `delete f 40` does the same harm
    twobuf get f 30

- Right answer: the put may exit with 4, but the last `get` still prints `x`. That record was
  committed, its page is sound, and nothing was killed. `check` and `scan` already report page 1 as
  damaged, and `move f 40 11` and `drop f --from 40` exit with 4 and leave 30 readable.
- What it did: that `get`, and every later command, exits with 4 and says "a change was cut short,
  and the pages that would finish it are damaged". The file never opens again.
- It takes no faulty disk. I backed up 525,600 records with `cp`, with the default sizes, while a
  batch was putting random keys. All 263 records that I sampled could be read from the copy. I then
  repeated the batch's acknowledged puts on the copy, as a user would after restoring it, and none
  could be read. That happened in 6 tries of 6.
- In a random search, 3 deletes in such files also exited with 0 and left other records unreadable.

**2. A writer doesn't notice that its file was replaced or removed, if the old file still has a
name.**

    twobuf create f; twobuf create new
    (echo 'put 1 a'; sleep 1; mv f f.old; mv new f; echo 'put 2 b') | twobuf batch f
    twobuf get f 2

- Right answer: the batch exits with 3 and doesn't print `ok 2`, as it does after a plain
  `mv new f`. NOTES.md says "A writer fails with exit code 3 if its file is removed or replaced."
- What it did: it printed `ok 2` and exited with 0, and `get` says that no record has the key 2. The
  record went into `f.old`.
- The same happens with `--sync-once`, after `ln f backup; mv new f` or `ln f backup; rm f`, and to
  a `put` that's waiting for the lock while the files are swapped.

### Gaps, for the owner to decide

- **An out-of-date page can be passed off as my records.** Put `old` and then `new` under one key,
  and restore the leaf's first image: `get` prints `old`, and `check` passes. In bug 1's file,
  `get f 0` says that there's no such record, though `scan` reports that leaf as damaged. README.md
  trusts the disk, but nothing warns that a `cp` of a file in use gives such pages, or says how to
  back one up. Should it?
- **A kill and a damaged intent leave half a change, with no warning.** In a file like bug 1's with
  the keys 10 to 60, kill `move f 60 5` just before its fifth write, and change byte 60. `scan`
  exits with 0 and lists both 5 and 60, and only `check` objects. README.md's limits name a damaged
  staging slot, which is reported, but not this. Is it a limit too?
- **One bad byte in the counters** (byte 33, say) stops every command with exit code 4, though all
  the pages are sound, and no command can get the records out. Is that acceptable?
- **`scan f | ... | batch f` can fail as busy.** It worked with 5 records. With 50,000 the batch
  waited out `--wait`, exited with 3 and changed nothing. That follows from the locks, but README.md
  doesn't show a way round it.
- **A trace that can't be written is lost silently.** `--trace put f 1 x 2>/dev/full` exits with 0.

A damaged staging slot in a half-copied move did what README.md says, and the owner has accepted it.

### Tried, with nothing found

- 9.7 million random puts, deletes, moves and drops against a model, in 1,591 files of mixed sizes,
  with the extreme keys and raw bytes in values. Scans, counts and `check` all agreed.
- 51,900 puts, deletes and moves in small pages, each compared with the splits and refills that the
  tree from before it called for.
- 9,000 power cuts, made by dropping and tearing the built program's unsynced writes, some of them
  during recovery. 1,500 changes to files from two older builds, with a real kill set at a random
  write.
- 782 files with a flipped bit or cut short: no wrong scan, no panic, and later changes cost no
  other record.
- Odd keys, values, options and file names, links, closed and full streams, a limit on the file's
  size, signals, and four writers or creators at once.
- A year of records, and the smallest and largest pages and values. The slowest run was 300,000
  puts into pages of 64 KB with `--sync-once`, at 15 s on a file in memory.

## 2027-01-09, a second review, of 3cfe2e1

The code is as it was for the review above, so its findings stand. This one looked at what happens
when the system refuses a read, a write or a sync, and found three more bugs. I had no faulty or
full disk, so the faults are from Stet's simulated one, or injected into the built program's system
calls.

### Bugs

**1. After a `--sync-once` batch's sync fails, running its lines again acknowledges records that
aren't on the disk.** This test fails in src/main.tests, and passes without `--sync-once`:

    test "a batch that's repeated after a failed sync is durable" with scenarios {
      with_log(1, () => {
        scenarios.main_host().edit_disk((edit disk) => disk.syncs_before_failure = 1)
        expect run_command("batch log --sync-once", "put 1 new\nput 2 b\n").exit_code == 3
        scenarios.main_host().edit_disk((edit disk) => disk.syncs_before_failure = none)
        expect run_command("batch log", "put 1 new\nput 2 b\n").stdout == "ok 1\nok 2\n"
        scenarios.main_host().edit_disk((edit disk) => disk.drop_cache())
        expect output("scan log") == "1 new\n2 b\n"
      })
    }

- Right answer: the scan prints both new records, or else the second batch doesn't acknowledge them.
  NOTES.md's rule 9 says that every acknowledged line is durable, and README.md that no committed
  record is lost to a failed sync. Its warning on `--sync-once` is only about power cuts.
- What it did: the second batch, an ordinary one, printed `ok 2` and exited with 0. The scan printed
  `1 v1`, the old value, and exited with 0. With a power cut in place of `drop_cache`, both lines
  were lost too, and `check` passed.
- Other records go as well. With the default sizes, I committed the keys 1 to 100, had the sync fail
  for 101 to 200, repeated those, and then put 500. `check` passed until the cache was dropped.
  After that, `get` reported damage for 100, 150 and 500, and a scan stopped at 90.
- The built program agrees. After `strace -e inject=fsync:error=EIO:when=2` failed a batch of 100
  puts, repeating it printed `ok 100` without making one write.

**2. A drop next to an unreadable page locks out every record in the file.** A bad sector usually
fails the read with EIO, and doesn't give wrong bytes. Here each `bad` fails just the read of page
4, which has the keys 19 to 27:

    bad() { n=$1; shift; strace -o /dev/null -e inject=pread64:error=EIO:when=$n twobuf "$@"; }
    twobuf create f
    seq 100 | sed 's/.*/put & x/' | twobuf batch f
    bad 21 drop f --to 17    # exits with 3
    bad 18 get f 50

- Right answer: the drop may fail, but `get` prints `x`, as it did before the drop with the same
  page unreadable. Rule 11 says that even if damage stops a drop, I can still read every record
  outside its range that I could read before. That holds if page 4 has a changed byte instead, and
  a delete or a move that meets the unreadable page leaves 50 readable too.
- What it did: `get` exits with 3 and says "the system reported an error". With a filter that failed
  every read of that page, so did each later `get`, `scan`, `put` and `delete`, for any key that I
  tried. It lasts until the page can be read, and the message doesn't say which page that is.
- Nothing is killed, the page is outside the range, and `--dry-run` says `would drop 17`. In a file
  of 2,000 records, 20 of 90 drops that ended in the leaf before an unreadable one did this.

**3. If a split is cut short and the disk then fills up, nothing can be read.** This fails in
src/tree_file.tests, with the reason `full`:

    test "a full disk doesn't keep a reader from a file whose split was cut short" {
      _ = create("log", Shape { page_size: 512, value_size: 32 })
      for key in 1..=12 { open("log", :write).put(key, "x") }
      Disk.power_loss_after = 9
      open("log", :write).put(13, "x") catch io.Error(_) {}
      Disk.restart(1)
      Disk.power_loss_after = -1
      Disk.free_bytes = 0
      expect open("log", :read).get(1, _ => {})
    }

- Right answer: the record is found. NOTES.md says that on a full disk "Reads, deletes, drops and
  other puts and moves go on."
- What it did: the read fails until there's room again. No record is lost.
- It can happen even when the file has all the pages that it needs. I killed the built program at
  the ninth write of that put, and then refused the write that would lengthen the file. The first
  `get` shortened it from 3,584 bytes to 2,560. That `get`, and then `scan`, `delete` and `drop`,
  each exited with 3 and said that the disk is full.

### Gaps, for the owner to decide

- **Overlapping readers can keep a writer out.** While four loops each scanned a year of records,
  at 45 ms a scan, 3 puts of 3 waited out their 10 s and exited with 3. With two loops they took up
  to 1.1 s. Should a waiting writer get its turn?
- **One damaged page can end all logging, and no command repairs it.** With a changed byte in the
  first free page, which holds no records, a put that needs a page exits with 4. With one in the
  last leaf, so does a put of any later time, and `drop` won't remove that leaf. README.md doesn't
  say what to do then.
- **The limit on a damaged staging slot needs no kill.** With slot 2 unreadable, the first put that
  split a leaf exited with 3, and so did a `get` of another key. README.md's "cut short ... as well"
  reads as if it took two faults. Does the owner's decision cover this?
- **A kill and an unreadable page also lock out every record,** if it's the page that a put was
  about to change. With a changed byte there instead, recovery mends the page. Is that a limit?
- **`create` can exit with 3, as busy, after making the file,** if another command opens the file
  first and keeps it past `--wait`. I saw it only by delaying `create`'s lock.

### Tried, with nothing found

- 2,810 runs of the built program, each failing one system call of a put, delete, move, drop, batch,
  scan, check or get with EIO, EINTR, ENOSPC, EDQUOT or ENOLCK. Each gave the right answer or exited
  with 3, and left a sound file with whole changes and every acknowledged line.
- 268,000 random changes on the simulated disk, without `--sync-once`, in pages of 64 to 5,000
  bytes. One sync in 4 and one write in 25 failed, in recovery too, mixed with dropped caches and
  power cuts.
- Every code point but NUL and the line breaks as an argument's value, and 1,500 mixes with invalid
  UTF-8. Each came back byte for byte.
- Empty, malformed and repeated bounds for `drop`, and misspellings of `--dry-run`. Non-blocking
  pipes on all three streams, a terminal, and output appended to the file itself.
- 90,000 changes, with a search of the raw file after every 500. No removed value stayed outside the
  staging slots.
- A scan that meets damage prints every record before it, in whole lines. A killed `create` leaves
  a temporary file, which the next one removes. Dropping a whole year took 5 s.
