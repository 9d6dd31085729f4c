# Notes

## Open questions about the spec
1. Should a load that leaves a silent keeper go back to one where it was overdue? For now it goes to the first in touch, as it always has, since the ticket changes only overdue loads. So with three keepers it can still stick. Say that the first and the host are plugged in by turns, and the second only for one of the host's unplugged minutes in every four. The load can go from the first to the second and back for ever, and never try a steady third. Going on to the next keeper after a silent one too would end that.
2. Do orders that are lost start a load's timing? For now it's timed from when the matchmaker first sent orders that named its keeper, whether or not they arrived. So it can be overdue a little sooner than its guest would reckon.

## Rules that must always hold
1. No guest job works, loads or saves on my desktop while I'm at it. It's gone in the second that I return.
2. With `copies N`, my job's newest checkpoint is always complete on N different desktops, none of them the one that made it, or else on the matchmaker. No older copy goes until that's true of a newer one, whatever the network does.
3. My job never goes where the expected idle stretch is too short to load it, do some work and save that. So it never goes where an expected outage leaves it less time than it needs.
4. My job never runs on two desktops at once.
5. The report counts each borrowed second once, and calls work useful only if it's in a checkpoint that counts.
6. The same office and seed always give the same report.
7. On a perfect network, with learned saves, a guest that stays until its owner is expected has stored some work, if that time hasn't moved meanwhile.
8. My job works only once every piece of one and the same checkpoint has reached its desktop, even if it changes keepers during the load. It never has to fetch again a piece that the desktop kept of it.
9. While fewer than N desktops are unplugged, no job is stranded.
10. A save ends, whichever desktops come and go, its host too, so long as the guest stays.

## Other rules
- The matchmaker is always on and never unplugged. All nodes share one clock, and no node crashes or loses its disk.
- The matchmaker holds each job's original state, and a job is finished only when its final state is back there. It also keeps checkpoints for a host that has fewer than N peers in touch.
- "Stored elsewhere" means on another node than the desktop that ran the job. The newer checkpoint may be on the same peers as the older one.
- A desktop keeps and serves checkpoints while its owner is present.
- A desktop that has no history, or has outlasted all of it, is expected to stay idle for as long again. So a first job waits about as long as it needs before it's placed.
- Weekdays aren't told from weekends.
- A host's *save order* is the vaults, in the file's order, and then the remaining desktops, from after the host and wrapping round. It saves to the first N of those that are in touch, or to the matchmaker alone if there are fewer. Each second it sends one piece to each keeper that hasn't confirmed them all, and that's one second of saving. It goes back to work when every keeper has, or when it hears that the checkpoint counts.
- If a keeper falls silent during a save, only that copy starts again, at the next desktop in touch after the save's last keeper in the save order. If the order runs out, the save starts again at the matchmaker alone. A vault or other keeper that comes back gets the next save, and doesn't take over the one that's under way.
- A save is *under way* once orders that answer a report of it have reached its host. Until then it follows the fresh keepers in each of its orders.
- A copy that's already going to the matchmaker keeps its confirmed pieces when it becomes overdue, since starting it again could keep it from ever ending. A confirmation or a change of keeper that arrives in the very second that a copy becomes overdue is in time.
- A keeper that falls silent after it has reported its whole copy is replaced like any other while the save is still going, and its report still counts. So it can be one of the checkpoint's keepers though it's unplugged.
- A checkpoint counts once N desktops have each reported all of that very checkpoint, or the matchmaker has all of it. Those nodes are its keepers from then on, and a copy that's completed later adds none. The log names them in the file's order.
- A job can be placed while any keeper of its newest checkpoint is in touch. It loads from its own desktop if that's a keeper, and else from the first keeper in the file that's in touch.
- If that keeper falls silent, the guest's next orders move the load to the first one then in touch, and it fetches only the rest. It's timed afresh, and doesn't go back to a keeper that returns until it's overdue. If it's overdue and its keeper is silent too, it moves as an overdue load does. A piece that was on its way from the earlier keeper still counts. The guest's lease is left to run out only while all the keepers are silent.
- An overdue load with no other keeper in touch stays overdue, and moves as soon as there's one.
- A job is stranded in each second that it's on no desktop while every keeper of its newest checkpoint is unplugged, by the office's hours. A guest that's waiting to load is on a desktop, and the matchmaker is never unplugged.
- A desktop keeps one unfinished load for each job, whatever made the guest leave. Other guests, its owner, outages and offers that it refuses don't disturb that. The pieces go when the job starts there from another checkpoint, or when the load is finished, so a guest that leaves after loading leaves nothing behind.
- Kept pieces serve for the same checkpoint from any of its keepers, but they aren't a checkpoint. Nobody else loads from them, and they never let a checkpoint go. The matchmaker knows nothing of them, so what a job needs, where it goes and the load time in the log all count the whole state.
- A guest computes nothing while it loads or saves, and doesn't save when it's evicted. It moves only when it has to leave, and never to get a better desktop.
- A desktop has one guest at a time. All are equally fast, and transfers don't slow each other.
- Jobs choose desktops in the file's order. One that fits nowhere doesn't hold up the rest, and none is preempted.
- A stretch with exactly what a job needs will do, with `--save-every` too. The matchmaker adds the network's longest delay for its offer, and a desktop refuses an offer that comes too late.
- A job's load time is an estimate of the average, so an unlucky load takes longer. It allows for the network's losses and its longest delay, and for a few more round trips where losses and delays come together. Loading from the host's own shelf is as slow as a perfect network.
- A lease lasts about 2 minutes, and longer on a lossy or slow network. A host that's cut off for longer drops its guest, and loses what wasn't saved.
- A guest works for at least its save time between regular saves, unless `--save-every` says otherwise.
- A guest that has exactly the time to finish skips its last save too. It goes by its latest orders, so it saves after all if the expected end moves and the job no longer fits. A save that began before the last one fell due carries on.
- The matchmaker remembers a desktop's last 100 idle stretches, and "about the same time of day" is within an hour. A stretch that's under way when the run starts counts from then, and one that ends during an outage is learned after it.
- A desktop is out of touch once its latest report is a lease old, so it has had a silence even if the next one arrives in that very second. The silence is learned when it ends. A desktop that's unplugged from the start has none until it has been heard from.
- Each silence is compared with all the earlier ones, so several outages a day can be expected. One that doesn't come isn't expected the day after.
- An offer that's repeated after a silence is refused if the outage that's now expected leaves too little time.
- If a save is reported after its job has moved on, it still counts. A guest that's behind it leaves, and work that both did is useful once and lost once. A job that turns out to be finished can still show one more stay, from an offer that was on its way.
- Each mark of the chart shows the middle second of 20 minutes, so a short save may not appear. The jobs' letters begin again after Z.
- A `vault` line that's before any desktop and also has more words is refused for the missing desktop.
- Lengths go up to 10,000 days, and sizes from 1KB to 1000TB, so that the arithmetic fits in 64 bits.
