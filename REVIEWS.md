# Reviews

## 2027-01-08, at c05db0b
**No bug found.** Everything was tried through the public calls, in optimized builds on real threads.

- 1,600 random histories (600 million commands) against a separate plain model. They had 1 to 300,000 records, extreme values and settings, both forms, changes of the limit to just at or under a chain's cost, checkpoints, power cuts, and recovery on 1 to 300 threads. The records, counts, limits and chains' costs always agreed.
- 2,000 more histories of long stretches of overwritten results, with commands between them. These caught a slip that was planted in a scratch copy, in what recovery skips, and agreed on the real code.
- About 12,000 damaged copies of two 1 MB disks: each bit of the header, other flipped bits, a missing end, and sectors that were zeroed, repeated, removed or taken from another store. All were refused, alike on 1, 2 and 4 threads. A disk with a second one after it recovers as the first.
- No records, over 2^28 records, commands at the largest indexes, half a million tied chains, awkward sorts, a sync or a change of the limit after each transaction, 16 recoveries at once, and 4 threads on one core. Nothing panicked or was unduly slow.
- README.md's first example, in a new project.

### For the owner to decide
README.md or NOTES.md already names each of these gaps. They're here because they could hurt a user.

1. **Lowering the limit locks out earlier versions, even if it cuts nothing.** With 1,000 records and a limit of 10,000, add 5 to them all, set the limit to 9,999 and back to 10,000, and sync. The version before this ticket then says "the disk doesn't hold a log", until a checkpoint. A caller that takes that to mean a blank disk would start again and lose its records. A flipped bit in a disk's first 8 bytes gets the same answer from today's version.
2. **The chain limit doesn't bound the time to recover.** With a million records and a limit of 1,000,001, run `:fill(Span(i, 1_000_000), i + 1)` for each i below 10,000. The log is 82 KB, but each fill is a chain that still owns one record, so recovery reruns 10 billion steps, in 8 s on one thread. A `log_limit` above 82 KB wouldn't help, and `settings_on` gives no warning of it.
3. **Lowering the limit can make the log much larger, and raising it again doesn't undo that.** Add 2^60 to a million records, and lower the limit from 2,000,000 to 1,000,000. The log goes from 14 bytes to 8 MB. This is the open question in NOTES.md.
4. **A forged header can end the program.** A 48-byte disk with a good checksum and 2^48 records runs `recover` out of memory. One that claims 2^56 transactions recovers, and the next `execute` panics, which the ticket allows.
5. **Too many threads slow recovery down.** On four cores, 2 million scattered transfers with a limit of 100 recover in 0.7 s on one thread, and in 6.4 s on 256.
