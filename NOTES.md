# Notes

## Open questions
None.

## Rules that must always hold
1. I get the same records back whichever form each transaction was logged in.
2. I get the same records back on any number of threads.
3. No chain that recovery reruns costs more than my limit.
4. A command that's rerun sees exactly the values that it first read.
5. A crash never loses a transaction that I've synced, and never leaves part of one.
6. A transaction that's refused changes nothing.
7. A damaged log or checkpoint is reported, and never passed off as my records.
8. A power cut at any moment of a checkpoint never loses a transaction that I've saved, and never leaves part of one.
9. I get the same records and the same count of transactions back, whenever checkpoints were taken, and on any number of threads.
10. After a successful sync, the log is never larger than my limit on it.
11. Changing the chain limit never changes my records or my count of transactions.
12. After a successful sync, my store recovers with the chain limit that I last set.
13. However often and wherever the power fails, a sync or a checkpoint either succeeds or fails for lack of power. It never stops my program.
14. One flipped bit never makes my store's disk look as if it holds no log.
15. If I limit my log, then after any successful sync that saves something, my disk holds only its header, its latest checkpoint and its log.

## Other rules
- Records are a fixed number of signed 64-bit integers, and a transaction is one command.
- A chain is all the commands that are linked, directly or through others, by one reading what another wrote. Its cost is their sum, and not the longest path through them.
- A command's cost doesn't include finding its chain, so scattered transfers are logged as commands, for a smaller log and a slower recovery.
- The chain limit bounds each chain, and not all of recovery, which also reads the latest checkpoint and the whole log after it.
- A store's settings are saved on its disk, and only the chain limit can be changed afterward.
- A command that costs more than the chain limit by itself still runs, and is logged as results.
- A transaction that changes nothing is still logged and counted.
- A cut also logs the records that its command wrote but didn't change, if recovering them would need a chain. Records that it only read stay in their chains.
- A transfer may take a record below zero, and one from a record to itself does nothing.
- A sum is refused only if its final total overflows.
- After a failed sync or checkpoint, the store in memory is as it was, and transactions still run, but neither they nor a new chain limit can be saved until the store is recovered. A sync that has nothing to save still succeeds.
- Recovery uses every thread that it's offered, up to 256, if it has a chain for each, even where fewer would be quicker. README.md lists the places where it gets only one.
- Recovery doesn't refuse a store that's too large for the machine. A header with a good checksum is believed up to 2^48 records, so a forged one can end the program, out of memory. A caller can look first, with `settings_on`.
- A header is sound after its first 8 bytes if it would be accepted with one of this version's own in their place. It's then reported as damaged, even if they've become those of another kind of header.
- An older header in front of a newer log isn't damage under rule 7, since a power cut can leave the same bytes. It recovers as the store was when that header was saved, so long as no checkpoint came in between.
- A forged command that overflows is reported only if recovery has to rerun it. If there are several, the earliest is reported, on any number of threads.

### Checkpoints
- A checkpoint saves every transaction so far, synced or not, and replaces the log and any earlier checkpoint. It isn't a transaction. It leaves a log of 0 bytes, and no chain.
- Recovery restores how many transactions the latest checkpoint covers, the log's size and the chains' costs.
- After a successful checkpoint, the disk is at most 4,096 bytes, plus the smaller of 9 for each record and 20 for each record that isn't 0.
- On a new store, or with no transaction since this store's last successful checkpoint, a checkpoint succeeds and uses no disk operation, unless there's a new chain limit to save. It then saves that as a sync would.
- After a checkpoint that lost its power, recovery gives the store as last saved, or with all that the checkpoint was saving, and never reports damage.
- Such a checkpoint may be recovered before it has given its space back. The next one gives it back, and so uses the disk even if there has been no transaction since. Damage to that unused space isn't reported.
- A sync that would leave more log than the optional limit on it takes a checkpoint instead. With that limit, so does a sync that finds such unused space and has anything to save, even just a new chain limit. Without that limit, the store never takes one unasked. The limit affects a transaction's form only by the chains that a checkpoint ends.
- A store with no limit on its log and no checkpoint keeps the first version's format, unless its chain limit is lowered. Once it has a limit on its log or a checkpoint, the first version can't open its disk.

### Changing the chain limit
- The limit can be raised or lowered any number of times, and the latest one counts. It applies from the next transaction, and the store's settings show it at once. Setting the limit that the store already has does nothing.
- The next sync or checkpoint saves it, even if there's nothing else to save, and even if it has been changed back to the limit that was last saved. A crash before then brings back the limit that was last saved.
- If that sync or checkpoint loses its power, recovery gives both the new limit and the transactions that were being saved, or neither.
- Lowering the limit at once cuts each chain that costs more, by logging the values of the records that it owns. It's never refused, and takes no checkpoint. Those bytes count in the log's size and toward its limit, but they aren't a transaction. Other chains carry on, and raising the limit again brings no chain back.
- If the limit is lowered while the log has anything in it, earlier versions can't open the disk from the next sync until the next checkpoint. Recovery holds such a log's chains to the limit only if it would rerun them, and reports one that's over as a bad header.
