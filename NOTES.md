# Notes

## Open questions
- **What is a chain?** The spec doesn't say. Here it's all the commands that are linked, directly or through others, by one reading what another wrote, and its cost is their sum. That's stricter than the longest path through them, and so logs results sooner. In return no two chains ever wait for each other, and the limit holds under either reading.
- **What are the records and the operations?** Records are a fixed number of signed 64-bit integers, and a transaction is one command.
- **Does the limit bound all of recovery?** No, just each chain. Recovery also reads the whole log, and there are no checkpoints, since the spec asks for none.
- **Should recovery refuse a store that's too large for this machine?** It doesn't. A header with a good checksum is believed up to 2^48 records, which is the most that any store could have, so a forged one of 48 bytes can still end the whole program, out of memory. A package can't find out how much there is. A caller can look first, with `settings_on`. The alternative is a limit on the records that every caller of `recover` has to pass.
- **Should recovery use fewer threads than it's offered, where more would be slower?** It doesn't, if it has a chain for each, since the spec has chains run on separate threads. A package can't count the cores, so offering far too many is slow. The alternative is to add a thread only for chains that cost more than its pass over the log.
- **Should a command's cost include finding its chain?** It doesn't, so scattered transfers are logged as commands, for a log that's a quarter smaller and a recovery that's three times as slow. Charging each command for that would log more of them as results.

## Rules that must always hold
1. I get the same records back whichever form each transaction was logged in.
2. I get the same records back on any number of threads.
3. No chain that recovery reruns costs more than my limit.
4. A command that's rerun sees exactly the values that it first read.
5. A crash never loses a transaction that I've synced, and never leaves part of one.
6. A transaction that's refused changes nothing.
7. A damaged log is reported, and never passed off as my records.

## Other rules
- A store's settings are saved on its disk, and can't be changed afterward.
- A command that costs more than the limit by itself still runs, and is logged as results.
- A transaction that changes nothing is still logged and counted.
- A cut also logs the records that its command wrote but didn't change, if recovering them would need a chain. Records that it only read stay in their chains.
- A transfer may take a record below zero, and one from a record to itself does nothing.
- A sum is refused only if its final total overflows.
- After a failed sync, transactions still run in memory, but none can be saved until the store is recovered.
- Recovery uses at most 256 threads, however many are asked for.
- A forged command that overflows is reported only if recovery has to rerun it. If there are several, the earliest is reported, on any number of threads.
