# Notes

README.md explains the words that are used here, and gives the main rules.

## Rules that must always hold
1. No guest job works, loads or saves on my desktop while I'm at it. It's gone in the second that I return.
2. With `copies N`, my job's newest checkpoint is always complete on N different desktops, none of them the one that made it, or else on the matchmaker. So it's never stranded while fewer than N desktops are unplugged. No older copy goes until a newer checkpoint is stored in that way, whatever the network does.
3. My job never goes where it's expected to have too little time to load, do some work and save that, before the owner returns or an outage comes.
4. My job never runs on two desktops at once.
5. The report counts each borrowed second once, and calls work useful only if it's in a checkpoint that counts.
6. The same office and seed always give the same report.
7. On a perfect network, with learned saves, a guest that stays until its owner is expected has stored some work, if that time hasn't moved meanwhile.
8. My job works only once every piece of one and the same checkpoint has reached its desktop, even if it changes keepers during the load. It never has to fetch again a piece that the desktop kept of it.
9. A save ends, whichever desktops come and go, its host too, so long as the guest stays.

## Other rules
### The room
- All nodes share one clock, and no node crashes or loses its disk.
- A desktop has one guest at a time. All are equally fast, and transfers don't slow each other.
- A desktop keeps and serves checkpoints while its owner is present.
- A guest computes nothing while it loads or saves, and doesn't save when it's evicted. It moves only when it has to leave, and never to get a better desktop.

### Learning
- The matchmaker remembers a desktop's last 100 idle stretches, and "about the same time of day" is within an hour. A stretch that's under way when the run starts counts from then, and one that ends during an outage is learned after it.
- A desktop is out of touch once its latest report is a lease old, so it has had a silence even if the next one arrives in that very second. The silence is learned when it ends. A desktop that's unplugged from the start has none until it has been heard from.
- Each silence is compared with all the earlier ones, so several outages a day can be expected. One that doesn't come isn't expected the day after.

### Placing
- Jobs choose desktops in the file's order. A job can be placed while any keeper of its newest checkpoint is in touch, and one that fits nowhere doesn't hold up the rest.
- A stretch with exactly what a job needs will do, with `--save-every` too. The matchmaker adds the network's longest delay for its offer. A desktop refuses an offer that leaves too little time when it comes, whether it was held up, or was repeated after a silence that has made an outage expected.
- A load time is an estimate of the average, so an unlucky load takes longer. It allows for the network's losses and its longest delay, and for a few more round trips where losses and delays come together. Loading from the host's own disk is as slow as a perfect network.

### Loading
- A load is timed from when the matchmaker first sent orders that named its keeper, even if those were lost. So each move times it afresh.
- A load that has moved doesn't go back to a keeper that returns, until it's overdue. A piece that was on its way from the earlier keeper still counts.
- An overdue load moves as an overdue one even if its keeper is silent too. With no other keeper in touch, it stays overdue and moves as soon as there's one.
- A loading guest's lease is left to run out only while all of its keepers are silent.
- A desktop keeps one unfinished load for each job. Other guests, its owner, outages and offers that it refuses don't disturb that. The pieces go when the job starts there from another checkpoint, or when the load is finished.
- Kept pieces serve for the same checkpoint from any of its keepers, but they aren't a checkpoint. Nobody else loads from them, and they never let a checkpoint go. What a job needs, where it goes and the load time in the log all count the whole state.

### Saving
- A guest works for at least its load time between regular saves, unless `--save-every` says otherwise.
- A guest with exactly the time to finish skips its last save. It goes by its latest orders, so it saves after all if the expected end moves and the job no longer fits. A save that began before the last one fell due carries on.
- In each second of a save, a guest sends one piece to each keeper that hasn't confirmed them all. It goes back to work when every keeper has, or when it hears that the checkpoint counts.
- A save is *under way* once orders that answer a report of it have reached its host. Until then it goes wherever each of its orders would send a new save, and after that no keeper that comes back takes it over.
- A save's keepers may be the same desktops as the last save's.
- A copy that's already going to the matchmaker keeps its confirmed pieces when it becomes overdue, since starting it again could keep it from ever ending. A confirmation or a change of keeper that arrives in the very second that a copy becomes overdue is in time.
- A keeper that falls silent after it has reported its whole copy is replaced while the save is still going, but its report still counts. So it can be one of the checkpoint's keepers though it's unplugged.
- A save that's reported after its job has moved on still counts. A guest that's behind it leaves, and work that both did is useful once and lost once. A job that turns out to be finished can still show one more stay, from an offer that was on its way.

### Input and output
- The log names a checkpoint's keepers in the file's order.
- Each mark of the chart shows the middle second of 20 minutes, so a short save may not appear. The jobs' letters begin again after Z.
- A `vault` line that's before any desktop and also has more words is refused for the missing desktop.
- Lengths go up to 10,000 days, and sizes from 1KB to 1000TB, so that the arithmetic fits in 64 bits.
