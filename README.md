# Borrowing idle desktops

`borrow` simulates office computers that run long guest jobs while their owners are away. A matchmaker learns each desktop's idle stretches, places the jobs, and sets how often they save to peers over an unreliable network. A returning owner evicts the guest at once. The report says how much of the borrowed time was useful, and how much went on saving, moving and lost progress.

## Running it

    stet build -o tmp/borrow
    tmp/borrow examples/consultancy.txt
    tmp/borrow examples/consultancy.txt --chart            # draws each desktop's days
    tmp/borrow examples/consultancy.txt --log              # lists each start, save and eviction
    tmp/borrow examples/consultancy.txt --save-every 30m   # a fixed interval, for comparison
    tmp/borrow examples/consultancy.txt --seed 2           # other luck on the network

It exits with 0 after a report, even if jobs are unfinished, with 2 for bad input, and with 3 if the report couldn't be written. The sample's report begins:

    Finished 5 of 5 jobs in 160:32:06.

    job               useful    saving   moving     lost  unsaved  stays  finished
    bridge-stress   90:00:00   9:21:48  1:30:56  3:14:28  0:00:00     25  day 6 19:31:52
    flood-model    120:00:00  16:39:18  1:29:02  7:27:36  0:00:00      4  day 7 16:02:20

*Useful* work is in a checkpoint that counts. *Moving* is loading a job onto a desktop, the first time too. *Lost* work went with a guest that had to leave, and *unsaved* work was still in a guest when the run ended. A *stay* is one spell on one desktop.

A job is *stranded* while it's on no desktop and the office's hours have every keeper of its newest checkpoint unplugged. A guest that's waiting to load is on a desktop. Each job that was gets a line near the end:

    big was stranded for 0:26:06 by unplugged keepers.

## Describing an office
Give a file like this, or `-` for standard input. Only `run`, one `job` and one `desktop` are required.

    run 7d                    # stop after this long, or when every job is finished
    speed 10MB/s              # of each transfer; this is the default
    loss 5%                   # of messages, up to 99%; none by default
    duplicates 1%             # none by default
    delay 1s-3s               # 1s by default
    copies 2                  # of each checkpoint, up to 9; 1 by default

    job bridge 40h 2GB        # a name, the work it needs, and the size of its saved state
    job taxes 2h30m 50MB from 3 10:00    # submitted on day 3

    desktop ann
      present 1-5 09:00-12:30 13:30-17:30    # days, and then the owner's hours on them
      present 6 22:00-01:00                  # this runs past midnight
      unplugged 2,4 20:00-20:45              # cut off from the network
    desktop spare
      vault                                  # saves go here first

Mark the desktops that stay plugged in as *vaults*, as many as you like. A vault has an owner, outages and guests like any other desktop.

The run starts at midnight on day 1. Numbers are whole, times may have seconds, and 1KB is 1,000 bytes.

## How the nodes behave
- **A desktop** (src/desktop.stet) reports to the matchmaker every 10 seconds, and keeps its peers' checkpoints. Its guest (src/guest.stet) loads, and then works and saves by turns, for as long as its lease is renewed. A lease lasts about 2 minutes, and longer on a lossy or slow network. A host that's cut off for longer drops its guest, and loses what wasn't saved.
- **A load carries on** where it stopped. If a guest leaves before it has loaded, for whatever reason, its desktop keeps the pieces that had reached it. The job's next load there fetches only the rest, if it's of the very same checkpoint.
- **A job resumes from any keeper** of its newest checkpoint: its own desktop if that's one, and else the first in the file that's in touch. If that falls silent, the guest stays and fetches the rest from the first that's then in touch.
- **The matchmaker** (src/matchmaker.stet) is always on and never unplugged. It holds each job's original state, and a job is finished only when its final state is back there. It gives each waiting job the free desktop that should stay idle longest. It expects the median of that desktop's past stretches that began at about the same time of day and lasted longer than this one has so far. If there are none, it goes by the longer ones from any time of day, and failing that it expects as long again.
- **A daily outage is expected** (src/silences.stet). A *silence* is a spell in which a desktop that was in touch falls out of touch, and it's dated by the last report before it. If one comes 23 to 25 hours after another, inclusive, it's expected again exactly 24 hours later. Until that second, the desktop's expected idle stretch ends then at the latest. Placement, learned saves and the log go by this, and the report's *typical idle* doesn't.
- **A job needs** twice its load time, plus some time to work: half its load time, rounded down, or the work left after its newest checkpoint if that's less. It's placed, and starts, only if the expected idle stretch covers that. The report says what a job needs if it was never placed.
- **A guest saves** after √(2 × save time × expected idle time) of work, and once more just before its idle stretch is expected to end. Once that last save falls due, it makes none but its final one, so long as its work left plus its load time fits in the expected idle time. With `copies N`, it sends its state in pieces to the first N desktops in its save order that are in touch, all at once, and repeats each piece until it's confirmed. If fewer are in touch, it saves to the matchmaker alone.
- **The save order** (src/save_order.stet) is the vaults, in the file's order, and then the remaining desktops, from after the host and wrapping round. The host is never in it, even if it's a vault. If a keeper falls silent, its copy starts again at the next one in touch after the save's last keeper, or at the matchmaker if the order runs out. A vault that comes back gets the next save: however soon that follows, it picks its keepers afresh, from those in touch as of its host's latest orders.
- **A transfer is overdue** after twice the sum of the job's load time and a lease, which is 6:08 for 600MB on a perfect network. In the second that an unconfirmed copy becomes overdue, the save starts again at the matchmaker alone, and stays there. Each copy is timed from its own start, and the next save picks its keepers as usual.
- **An overdue load moves** with its next orders, to the next keeper in the file that's in touch, wrapping round, if there's another. It fetches only the rest. A load from the host's own shelf stays.
- **A checkpoint counts** once N desktops have each reported all of that very checkpoint, or the matchmaker has it. Those are its *keepers*, and a copy that's completed later adds none. Only then does the matchmaker let older ones go.

NOTES.md has the smaller rules.

## Limits
- **Only a save makes copies.** A keeper that leaves afterwards isn't replaced until the job's next save. So a job is stranded while all of its keepers are unplugged, and never resumes or starts again if that's for good.
- **Vaults aren't used by turns.** Every job saves to the first ones in touch, so unplugging those can strand all the waiting jobs at once.
- **A host is left out of its own save order,** so a lone vault's guest saves to ordinary desktops.
- **A vault that returns just as a save begins may take it over,** which starts that copy again.
- **Weekdays aren't told from weekends.** So the first Monday morning takes the matchmaker by surprise, which can cost hours of work.
- **Breaks that begin within an hour of each other aren't told apart,** so a job can start in a short one that's taken for a long one.
- **Only daily outages are foreseen,** and only after two days. Any other can cost a guest all that it hasn't saved, however regular it is.
- **A load can stick** if its only keeper and its host are plugged in by turns, since both stay in touch. With three keepers or more, it can also go back and forth between one such keeper and another that keeps falling silent, and never try a steady third.

## What's proved and what's tested
**Proved of the whole room,** for every office and every second, whichever messages the network loses, repeats or delays. These are claims on `Simulation` and its `step`, in src/simulation.stet, and one in src/stranding.stet.
- No desktop has a guest in a second that its owner's schedule covers. A schedule covers just the periods that it was made from.
- A job's newest checkpoint is complete on each of its keepers, which are at least N different desktops or else the matchmaker. No node drops a checkpoint unless that newest one has more progress, and no desktop sends a save to itself.
- While fewer than N desktops are unplugged, each job's newest checkpoint has a keeper that isn't. Adding up a job's stranded time is only tested.
- No job is on two desktops at once.
- A job is placed only where the expected idle stretch covers what it needs, plus the network's longest delay. It starts only in that stretch, with what it needs still left.
- The expected stretch is worked out as described above, from the stretches and silences that the matchmaker has learned of that desktop, so it ends at the next expected outage at the latest. Noticing a silence is only tested. A load time covers the job's whole state at the network's speed, with its average losses and one slowest round trip.
- A job's useful time equals the progress of its newest checkpoint. The borrowed time adds up to one second for each second of each guest, and lost and unsaved time are never negative.

**Proved of one node:**
- A job is told to resume from one of its own checkpoints, no further on than its newest. That it's the newest is only tested.
- A desktop takes an offer only if the outage that its orders expect leaves the job what it needs. That matters for an offer that's repeated after a silence, and that those orders name the right outage is only tested.
- A load or a save has as many pieces as the job's whole state.
- A guest works only once every piece of one checkpoint has reached its desktop, whichever keepers sent them. It never asks for a piece that it has.
- A desktop holds each piece of a job's unfinished load until that load is finished, or the job is offered there from another checkpoint.
- A node counts a checkpoint as complete only when each of its pieces has arrived, and hands out pieces only of a complete one.
- A message ends a guest's save only if it confirms the last piece that the guest has down as missing, or says that a checkpoint with that progress counts. That every keeper really confirmed the other pieces, and that the guest doesn't give a save up by itself, are only tested.
- A guest is never left with an unconfirmed copy to a desktop that's overdue. That the save then starts again at the matchmaker, and stays there, is only tested.
- Once its last save has fallen due, a guest that has time to finish starts no save but its final one.

**Proved of each choice of keepers.** A desktop is *in touch* if the matchmaker has heard from it in about the last 2 minutes, or longer on a poor network.
- A new save gets the first N desktops in its host's save order that are in touch, going by the vaults that the office marks.
- A save that's under way keeps its keepers that are in touch. Any replacements are the first in touch after its last keeper.
- The matchmaker is chosen only if that leaves fewer than N.
- A load is sent to the host's own shelf if that's a keeper. Any other that's overdue is sent to another keeper in touch, if there's one.

Knowing which save is under way, when a transfer becomes overdue, which keeper a load moves to, and carrying the choice out, are only tested. The matchmaker goes by the host's reports, which lag.

**Checked at run time:** the ledger stops the run if a checkpoint holds work that its attempt didn't do, or isn't an advance, or if a stay begins twice or from progress that was never stored. The run also stops if a kept load has another size than its job's state, a checkpoint is past the end of its job, or a silence is learned out of order. The proofs rest on those checks. No proof covers a run that panics, or says that none does.

**Only tested,** after every second of generated offices (src/audit.tests). Some are brief, with a very poor network and 1, 2, 3 or 9 copies, or vaults and up to 3 copies. Others are read from text, and keep daily routines for four days with one copy. The audit keeps its own record of the owners and the silences, its own estimate and its own books, and checks the rules above again too.
- The hours in the file become the right periods, and idle time is counted correctly.
- The matchmaker knows just the stretches that had really ended by a desktop's latest report, and predicts a strict routine exactly after two days, if its breaks begin at least 90 minutes apart.
- Each offer ends at the owner's expected return or at the next expected outage, whichever is sooner.
- A checkpoint's keepers are just N desktops, or the matchmaker, and no copy is on the desktop that made it.
- Each second goes to the right stay, under the right one of useful, saving, moving, lost and unsaved.
- Every job finishes once the interruptions stop. The proofs only say that nothing bad happens, so a matchmaker that placed no job would pass them.

A load time is an estimate. That real loads take no longer on average, give or take 5%, is tested for losses up to 60% and delays up to 30 seconds (src/simulation.tests). That a guest with learned saves has stored some work by the time that its owner is expected is tested there too, with punctual owners and a network that loses nothing. So is that it finishes, if it has time to when its last save falls due, and that it has stored some work by the time of a nightly outage. That a save ends however often its peers are unplugged is tested on generated outages and a network with no other losses, for up to 4 copies, with and without vaults, and for up to 3 if its host comes and goes too. So is that a job resumes however often its load is interrupted, with a steady host and one keeper that comes back for a minute or more at a time, and that a load ends if one of its keepers is steady and the others stay in touch.

That a refused offer leaves kept pieces alone, and that they're never served or reported, is tested on generated mail (src/desktop.tests). The chart's mark for each second is tested on generated offices (src/chart.tests), and so is each job's stranded time (src/stranding.tests). The keepers in a guest's orders are compared with a plain model, for generated vaults and silences (src/matchmaker.tests), and so are the desktops that get each save's first pieces, with saves as little as a second apart (src/simulation.tests). When guests save, which keeper they load from, when a transfer is overdue, the file's other lines, the report's sums and text, the log, the chart's layout, and that a seed repeats its run are tested by examples.
