# Notes

## Open questions
None.

## Rules that must always hold
1. I get the same records and the same count of transactions back, whichever form each transaction was logged in, whenever checkpoints were taken, and on any number of threads.
2. No chain that recovery reruns costs more than my limit.
3. A command that's rerun sees exactly the values that it first read.
4. A crash, even at any moment of a sync or a checkpoint, never loses a transaction that I've saved, and never leaves part of one.
5. However often and wherever the power fails, a sync or a checkpoint either succeeds or fails for lack of power. It never stops my program.
6. A transaction that's refused changes nothing.
7. A damaged log or checkpoint is reported, and never passed off as my records. One flipped bit never makes my disk look as if it holds no log.
8. If I limit my log, it's never larger than that after a successful sync. If that sync saved something, my disk holds only its header, its latest checkpoint and its log.
9. Changing the chain limit never changes my records or my count of transactions.
10. After a successful sync, my store recovers with the chain limit that I last set.

## Other rules
### Transactions
- A transaction that changes nothing is still logged and counted.
- A transfer may take a record below zero, and one from a record to itself does nothing.
- A sum is refused only if its final total overflows.
- A command's cost doesn't include finding its chain, so scattered transfers are logged as commands.
- A command that costs more than the chain limit by itself still runs, and is logged as results.
- A cut also logs the records that its command wrote but didn't change, if recovering them would need a chain.
- The limit on the log affects a transaction's form only by the chains that a checkpoint ends.

### Saving
- After a failed sync or checkpoint, the store in memory is as it was, and transactions still run, but neither they nor a new chain limit can be saved until the store is recovered. A sync that has nothing to save still succeeds.
- A checkpoint isn't a transaction.
- A checkpoint that has unused space to give back uses the disk, even if there has been no transaction since the last one.
- A changed chain limit has to be saved, even if it has been changed back to the one on the disk.
- Lowering the chain limit is never refused, and takes no checkpoint. The bytes that it logs count in the log's size and toward its limit.

### Recovery
- Recovery restores the log's size, and how many transactions the latest checkpoint covers.
- It uses every thread that it's offered, up to 256, if it has a chain for each, even where fewer would be quicker.
- A header with a good checksum is believed up to 2^48 records, whatever memory the machine has.
- If a header would be accepted with one of this version's own first 8 bytes in place of its own, it's reported as damaged, even if they've become those of another kind of header.
- Rule 7 doesn't cover damage to unused space, or an older header in front of a newer log.
- A forged command that overflows is reported only if recovery has to rerun it. If there are several, the earliest is reported, on any number of threads.
