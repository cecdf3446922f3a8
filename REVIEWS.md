# Reviews

## 2027-01-08, at c05db0b
**No bug found.** Everything was tried through the public calls, in optimized builds on real threads.

- 1,600 random histories (600 million commands) against a separate plain model. They had 1 to 300,000 records, extreme values and settings, both forms, changes of the limit to just at or under a chain's cost, checkpoints, power cuts, and recovery on 1 to 300 threads. The records, counts, limits and chains' costs always agreed.
- 2,000 more histories of long stretches of overwritten results, with commands between them. These caught a slip that was planted in a scratch copy, in what recovery skips, and agreed on the real code.
- About 12,000 damaged copies of two 1 MB disks: each bit of the header, other flipped bits, a missing end, and sectors that were zeroed, repeated, removed or taken from another store. All were refused, alike on 1, 2 and 4 threads. A disk with a second one after it recovers as the first.
- No records, over 2^28 records, commands at the largest indexes, half a million tied chains, awkward sorts, a sync or a change of the limit after each transaction, 16 recoveries at once, and 4 threads on one core. Nothing panicked or was unduly slow.
- README.md's first example, in a new project.

### For the owner to decide
README.md or NOTES.md already names each of these gaps. They're here because they could hurt a user.

1. **Lowering the limit locks out earlier versions, even if it cuts nothing.** With 1,000 records and a limit of 10,000, add 5 to them all, set the limit to 9,999 and back to 10,000, and sync. The version before this ticket then says "the disk doesn't hold a log", until a checkpoint. A caller that takes that to mean a blank disk would start again and lose its records. A flipped bit in a disk's first 8 bytes gets the same answer from today's version.
2. **The chain limit doesn't bound the time to recover.** With a million records and a limit of 1,000,001, run `:fill(Span(i, 1_000_000), i + 1)` for each i below 10,000. The log is 82 KB, but each fill is a chain that still owns one record, so recovery reruns 10 billion steps, in 8 s on one thread. A `log_limit` above 82 KB wouldn't help, and `settings_on` gives no warning of it.
3. **Lowering the limit can make the log much larger, and raising it again doesn't undo that.** Add 2^60 to a million records, and lower the limit from 2,000,000 to 1,000,000. The log goes from 14 bytes to 8 MB. This is the open question in NOTES.md.
4. **A forged header can end the program.** A 48-byte disk with a good checksum and 2^48 records runs `recover` out of memory. One that claims 2^56 transactions recovers, and the next `execute` panics, which the ticket allows.
5. **Too many threads slow recovery down.** On four cores, 2 million scattered transfers with a limit of 100 recover in 0.7 s on one thread, and in 6.4 s on 256.

## 2027-01-08, again, at 04c9348
**No bug found.** The code is the same as above, so this review tried what that one didn't, through the public calls.

- **Other hosts.** Six histories of 120,000 commands gave the same disks, records and chains natively, under valgrind (which has no AVX-512) and in a JavaScript build. Recovery gave the same answers inside `tasks.isolated`, `tasks.map` and `cores.map`, in a task past its deadline, and after another recovery was stopped at a memory limit.
- **One crash after another.** About 16 million recoveries of a 200-record store, with and without a `log_limit`. Each round chose a load, a higher, lower or unchanged limit, and a sync or a checkpoint, and cut the power at each operation, with six seeds. Every sequence of three rounds was tried, and a sample of up to twelve. Recovery always gave the state from before or after, and README.md's bounds on a checkpoint's operations and room held.
- **Past 32 bits.** A 5.6 GB log on 1, 2 and 4 threads, and a checkpoint of it that lost its power. Also a 2.2 GB cut from lowering the limit of 275 million records, and their checkpoint.
- **Long lives.** 150 million transfers under a `log_limit` peaked at 87 MB of memory. Syncs were no slower after a 160 MB checkpoint. 5,000 recoveries in a row, and 60 million transfers with one sync at the end, gave the right records.
- **Awkward loads.** Sums over a million chains, sliding windows, results for every other record, and 20,000 chains that each read nearly the whole store. All recovered rightly. The slowest was the first: with `prefer: :command`, a sum takes 28 ms to find that it hits the limit.
- **The version before the ticket (a770b8b).** With the limit left alone, 300 histories with checkpoints and power cuts wrote the same bytes. With 10 million syncs added, today's version ran 1.4% more instructions, and the clock's noise hid any difference in time.

### For the owner to decide
These follow on from the five above, which still stand. NOTES.md names the gaps behind 6 and 7, but neither it nor README.md names 8 or 9.

6. **Copying from a nearly full chain never cuts it, so every copy is logged as results.** With 1,010,000 records and a limit of 25,000, fill the first 10,000 with 2^40, add 1 to them, and duplicate them to each of the 100 spans that follow. All 100 copies hit the limit, and the log is 6 MB. With a checkpoint before the copies, none does, and they take 699 bytes.
7. **After a checkpoint loses its power, plain syncs don't give its space back.** With a million records of 2^60, a chain limit of 10 and a `log_limit` of 16 MB, take a checkpoint, transfer once, and take another with the power cut after 4 operations. After recovery and 1,000 synced transfers, the disk is 16 MB, for an 8 MB checkpoint and 9,500 bytes of log. Calling `checkpoint()` after a recovery gives the space back.
8. **Inside `tasks.isolated`, recovery uses one thread, whatever it's offered.** Four digests of 100 million rounds, each logged as a command on its own record, recover in 0.6 s on four threads, but take 2.3 s there, as on one. The records are right. `stet doc CORES` says that parallel loops run in order in a server's request too, which wasn't tried.
9. **An older header on a newer disk drops synced transactions without a report.** Add 5 to 1,000 records and sync, twice, and then put back the first 48 bytes from after the first sync. Recovery succeeds with one transaction, and every record at 5. A power cut during the second sync can leave the same bytes, so it can't tell. The simulated disk never loses a synced write, but a caller who copies a changing disk in pieces could get this.
