# Borrowing idle desktops

A small office has long calculations to run, and computers that sit idle whenever their owners are away. `borrow` simulates lending those computers to the calculations, over a network that may lose messages. You describe the jobs and each owner's hours. It reports when each job would finish, and how much of the borrowed time would be useful.

## A first run
This office is in examples/two_desks.txt. It has one job, which needs 3 hours of work and takes 600MB to save. The run starts at midnight, when Bob is at his desk. He leaves at 01:00, and Ann comes in at 02:30.

    run 8h
    job bridge 3h 600MB

    desktop ann
      present 1 02:30-08:00
    desktop bob
      present 1 00:00-01:00

Build the program and run it, from the top of the project:

    stet build -o tmp/borrow
    tmp/borrow examples/two_desks.txt

It prints this report:

    Finished 1 of 1 job in 3:25:12.

    job      useful   saving   moving     lost  unsaved  stays  finished
    bridge  3:00:00  0:16:16  0:02:02  0:04:02  0:00:00      2  day 1 03:25:11

    desktop   useful   saving   moving     lost  unsaved   unused  evictions  typical idle
    ann      2:10:04  0:12:12  0:01:01  0:04:02  0:00:00  0:02:41          1       2:30:00
    bob      0:49:56  0:04:04  0:01:01  0:00:00  0:00:00  1:30:11          0       unknown

    Guests borrowed 3:22:20 of 4:55:12 idle.
    That was 89.0% useful, 8.0% saving, 1.0% moving, 2.0% lost, 0.0% unsaved.
    The network lost 0 and repeated 0 of 5,778 messages.

The job began on Ann's desktop, and saved its progress to Bob's from time to time. When Ann came in, it had to leave at once, and lost the 4 minutes of work since its latest save. It then finished on Bob's desktop.

- *Useful* time is work that was safely saved.
- *Saving* is the time that went on saves, and *moving* is the time that went on loading a job onto a desktop, the first time too.
- *Lost* work wasn't saved before the job had to leave, and *unsaved* work was still waiting to be saved when the run ended.
- A *stay* is one spell on one desktop, and an *eviction* is a stay that the owner's return cut short.
- *Unused* time was idle but not borrowed, and *typical idle* is the median length of the owner's absences that have been seen to end.

There's a larger office in examples/consultancy.txt, and these options work with any:

    tmp/borrow examples/consultancy.txt --chart            # draws each desktop's days
    tmp/borrow examples/consultancy.txt --log              # lists each start, save and eviction
    tmp/borrow examples/consultancy.txt --save-every 30m   # a fixed interval, for comparison
    tmp/borrow examples/consultancy.txt --seed 2           # other luck on the network

The program exits with 0 after a report, even if jobs are unfinished, with 2 for bad input, and with 3 if the report couldn't be written.

## The words used here
- An *idle stretch* lasts from when a desktop's owner leaves until they return. An *outage* is a time when a desktop is unplugged from the network.
- A job that's on a desktop is a *guest*, and that desktop is its *host*. A guest loads the job's state, and then works and saves by turns. The state travels in *pieces*, each of which takes a second to send.
- A *checkpoint* is a job's state as one save left it. A job that has to leave resumes from its newest checkpoint.
- A *keeper* is a computer that a checkpoint is saved to, and that the job can later load it from. A *vault* is a desktop that you'd rather have as a keeper.
- The *matchmaker* is one more computer, which is always on and never unplugged. It decides where jobs go, and when and where they save. It holds each job's original state, and a job is finished only when its final state is back there. The matchmaker and the desktops are the *nodes*.
- Each desktop reports to the matchmaker every 10 seconds, and the matchmaker answers a host with *orders*. A guest's first orders are its *offer*.
- A *lease* is a guest's permission to stay, and all orders renew it. It lasts about 2 minutes, and longer on a lossy or slow network. A host that's cut off for longer drops its guest, and loses what wasn't saved.
- A desktop is *in touch* while the matchmaker has a report from it that's less than a lease old. Otherwise it's *silent*.

## Describing an office
Give a file like this, or `-` for standard input. Only `run`, one `job` and one `desktop` are required.

    run 7d                    # stop after this long, or when every job is finished
    speed 10MB/s              # of each transfer; this is the default
    loss 5%                   # of messages, up to 99%; none by default
    duplicates 1%             # none by default
    delay 1s-3s               # 1s by default
    copies 2                  # of each checkpoint, up to 9; 1 by default

    job bridge 40h 2GB        # a name, the work it needs, and the size of its saved state
    job taxes 2h30m 50MB from 3 10:00    # submitted on day 3

    desktop ann
      present 1-5 09:00-12:30 13:30-17:30    # days, and then the owner's hours on them
      present 6 22:00-01:00                  # this runs past midnight
      unplugged 2,4 20:00-20:45              # cut off from the network
    desktop spare
      vault                                  # saves go here first

Mark the desktops that stay plugged in as vaults, as many as you like. A vault has an owner, outages and guests like any other desktop.

The run starts at midnight on day 1. Numbers are whole, times may have seconds, and 1KB is 1,000 bytes.

## The rules, and what's proved of each
Each rule below is followed by where it stands. NOTES.md has the smaller rules.
- **Proved of the room** means that it holds for every office and in every second, whichever messages the network loses, repeats or delays.
- **Proved of one step** means that it holds of one node's step, or of one choice, whatever that's given.
- **Only tested** means that it held in the runs that were tried. *Audited* is the strongest kind of test here, and is described under [How it's checked](#how-its-checked).

N is the office's number of `copies`.

### Owners come first
A returning owner evicts the guest at once. A job is on one desktop at a time.

**Proved of the room:**
- No desktop has a guest in a second that its owner's schedule covers. A schedule covers just the periods that it was made from.
- No job is on two desktops at once.

**Only tested:** The audit checks that the hours in the file become the right periods, and that idle time is counted correctly.

### How long a desktop is expected to stay idle
The matchmaker expects the median of the desktop's past idle stretches that began at about the same time of day, and lasted longer than this one has so far. If there are none, it goes by the longer ones from any time of day. Failing that, it expects as long again, so a first job waits about as long as it needs before it's placed.

It also expects a daily outage. A *silence* is a spell in which a desktop that was in touch falls silent, and it's dated by the last report before it. If one comes 23 to 25 hours after another, inclusive, it's expected again exactly 24 hours later. Until that second, the expected idle stretch ends then at the latest. Placement, the plan of saves and the log go by this, and the report's *typical idle* doesn't.

**Proved of the room:** When a job is placed, the expected stretch is worked out in this way, from the stretches and silences that the matchmaker has learned of that desktop.

**Only tested:**
- The audit checks that the matchmaker knows just the stretches that had really ended by a desktop's latest report. It also checks that the matchmaker notices silences, so that each offer ends at the owner's expected return or the next expected outage, whichever is sooner.
- A strict routine is predicted exactly after two days, if its breaks begin at least 90 minutes apart.

### Where a job goes
The matchmaker gives each waiting job the free desktop that should stay idle longest. A job's *load time* is how long its state should take to load, or to save. It *needs* twice its load time, plus some time to work: half its load time, rounded down, or the work left after its newest checkpoint if that's less. It's placed, and starts, only if the expected idle stretch covers that. The report says what a job needs if it was never placed.

**Proved of the room:**
- A job is placed only where the expected idle stretch covers what it needs, plus the network's longest delay. It starts only in that stretch, with what it needs still left.
- A load time covers the job's whole state at the network's speed, with its average losses and one slowest round trip.

**Proved of one step:** A desktop takes an offer only if the outage that its orders expect leaves the job what it needs. That matters for an offer that's repeated after a silence.

**Only tested:**
- Those orders name the right outage, and a job gets the desktop that should stay idle longest.
- Real loads take no longer on average than the load time, give or take 5%, for losses up to 60% and delays up to 30 seconds.
- The audit checks that every job finishes once the interruptions stop. The proofs only say that nothing bad happens, so a matchmaker that placed no job would pass them.

### When a guest saves
A guest saves after √(2 × load time × expected idle time) of work. It makes one more, its *last save*, just before its idle stretch is expected to end. Once that falls due, it makes no save but the one of its final state, so long as its work left plus its load time fits in the expected idle time. These are *learned* saves, and `--save-every` replaces them with a fixed interval.

**Proved of one step:** Once its last save has fallen due, a guest that has time to finish starts no save but its final one.

**Only tested:**
- The times of saves are checked by examples.
- A guest with learned saves has stored some work by the time that its owner is expected, and it finishes if it has time to when its last save falls due. Both are tested on generated offices with punctual owners and a network that loses nothing.
- A guest has stored some work by the time of a nightly outage, on generated outages.

### Where a save goes
A host's *save order* is the vaults, in the file's order, and then the remaining desktops, from after the host and wrapping round. The host is never in it, even if it's a vault. A guest sends its state to the first N desktops in that order that are in touch, all at once, and repeats each piece until it's confirmed. If fewer are in touch, it saves to the matchmaker alone.

If a keeper falls silent, its copy starts again at the next desktop in touch after the save's last keeper. If the order runs out, the save starts again at the matchmaker alone. A vault that comes back gets the next save, however soon that follows, since each save picks its keepers afresh from those in touch as of its host's latest orders.

**Proved of the room:** No desktop sends a save to itself.

**Proved of one step:**
- The keepers that are chosen for a new save are the first N desktops in its host's save order that are in touch, going by the vaults that the office marks.
- A save that's under way keeps its keepers that are in touch, and any replacements are the first in touch after its last keeper. The matchmaker is chosen only if that leaves fewer than N.
- A save has as many pieces as the job's whole state.
- A message ends a guest's save only if it confirms the last piece that the guest has down as missing, or says that a checkpoint with that progress counts.

**Only tested:**
- The matchmaker knows which save is under way, from the host's reports, which lag, and the guest carries its choice out. The keepers in a guest's orders are compared with a plain model, for generated vaults and silences. So are the desktops that get each save's first pieces, with saves as little as a second apart.
- Every keeper really confirmed the other pieces of a save that ends, and a guest doesn't give a save up by itself.

### When a checkpoint counts
A checkpoint counts once N desktops have each reported all of that very checkpoint, or the matchmaker has it. Those are its keepers from then on, and a copy that's completed later adds none. Only then does the matchmaker let older checkpoints go.

**Proved of the room:** A job's newest checkpoint is complete on each of its keepers, which are at least N different desktops or else the matchmaker. No node drops a checkpoint unless that newest one has more progress.

**Proved of one step:** A node counts a checkpoint as complete only when each of its pieces has arrived, and hands out pieces only of a complete one.

**Only tested:** The audit checks that a checkpoint's keepers are just N desktops, or the matchmaker, and that no copy is on the desktop that made it.

### Where a load comes from
A job loads its newest checkpoint from its own host if that's a keeper, and else from the first keeper in the file that's in touch. If that falls silent, the guest stays, and fetches the rest from the first that's then in touch.

If a guest leaves before it has loaded, for whatever reason, its desktop keeps the pieces that had reached it. The job's next load there fetches only the rest, if it's of the very same checkpoint.

**Proved of one step:**
- A job is told to resume from one of its own checkpoints, no further on than its newest. The keeper that's chosen is its own host if that's a keeper.
- A load has as many pieces as the job's whole state. A guest works only once every piece of one checkpoint has reached its desktop, whichever keepers sent them, and it never asks for a piece that it has.
- A desktop holds each piece of a job's unfinished load until that load is finished, or the job is offered there from another checkpoint.

**Only tested:**
- Examples check that a job resumes from its newest checkpoint, and which keeper it loads from.
- A refused offer leaves kept pieces alone, and they're never served or reported. That's tested on generated messages.
- A job resumes however often its load is interrupted. That's tested on generated outages, with a steady host and one keeper that comes back for a minute or more at a time.

### When a save or a load takes too long
A transfer is *overdue* after twice the sum of the job's load time and a lease, which is 6:08 for 600MB on a perfect network. In the second that an unconfirmed copy becomes overdue, the save starts again at the matchmaker alone, and stays there. Each copy is timed from its own start, and the next save picks its keepers as usual.

An overdue load moves with its next orders, to the next keeper in the file that's in touch, wrapping round, if there's another. It fetches only the rest. A load from the host's own disk stays.

**Proved of one step:**
- A guest is never left with an unconfirmed copy to a desktop that's overdue.
- The keeper that's chosen for an overdue load is another one in touch, if there's one, unless the host is a keeper.

**Only tested:**
- Examples check when a transfer becomes overdue, that a save then starts again at the matchmaker and stays there, and which keeper a load moves to.
- A save ends however often the other desktops are unplugged. That's tested on generated outages and a network with no other losses, for up to 4 copies, with and without vaults, and for up to 3 if its host comes and goes too.
- A load ends if one of its keepers is steady and the others stay in touch, on generated outages.

### When a job is stranded
A job is *stranded* while it's on no desktop and the office's hours have every keeper of its newest checkpoint unplugged. A guest that's waiting to load is on a desktop. Each job that was stranded gets a line near the end of the report:

    big was stranded for 0:26:06 by unplugged keepers.

**Proved of the room:** While fewer than N desktops are unplugged, each job's newest checkpoint has a keeper that isn't.

**Only tested:** Each job's stranded time is added up correctly, on generated offices.

### What the report counts
Each borrowed second is counted once, and work is useful only if it's in a checkpoint that counts.

**Proved of the room:** A job's useful time equals the progress of its newest checkpoint. The borrowed time adds up to one second for each second of each guest, and lost and unsaved time are never negative.

**Only tested:**
- The audit checks that each second goes to the right stay, under the right one of useful, saving, moving, lost and unsaved.
- The chart's mark for each second is tested on generated offices.
- Examples check the office file's other lines, the report's sums and text, the log, the chart's layout, and that a seed repeats its run.

## Limits
- **Only a save makes copies.** A keeper that leaves afterwards isn't replaced until the job's next save. So a job is stranded while all of its keepers are unplugged, and never resumes or starts again if that's for good.
- **Vaults aren't used by turns.** Every job saves to the first ones in touch, so unplugging those can strand all the waiting jobs at once.
- **A host is left out of its own save order,** so a lone vault's guest saves to ordinary desktops.
- **A vault that returns just as a save begins may take it over,** which starts that copy again.
- **Weekdays aren't told from weekends.** So the first Monday morning takes the matchmaker by surprise, which can cost hours of work.
- **Breaks that begin within an hour of each other aren't told apart,** so a job can start in a short one that's taken for a long one.
- **Only daily outages are foreseen,** and only after two days. Any other can cost a guest all that it hasn't saved, however regular it is.
- **A load can stick** if its only keeper and its host are plugged in by turns, since both stay in touch. With three keepers or more, it can also go back and forth between one such keeper and another that keeps falling silent, and never try a steady third.

## How it's checked
`stet prove --thorough` checks the proofs, and `stet test --thorough --scripts` runs the tests.

**The proofs rest on some checks that are made as the program runs.** It stops if a checkpoint holds work that its stay didn't do, isn't an advance, or is past the end of its job. It stops if a stay begins twice, or from progress that was never stored. It also stops if a kept load has another size than its job's state, or a silence is learned out of order. No proof covers a run that stops in this way, or says that none does.

**The audit** looks at every second of generated offices. Some are brief, with a very poor network and 1, 2, 3 or 9 copies, or vaults and up to 3 copies. Others are read from text, and keep daily routines for four days with one copy. It keeps its own record of the owners and the silences, its own estimate and its own books, and checks most of what's proved of the room again too.

## Where things are
All of these are in src/. A file that ends in `_terms` has the words that its module's claims use, and each module's own tests are beside it.

| For | Read |
|-|-|
| the command, the office file and the output | main, office_file, report, log, chart |
| the whole room, and the claims about it | simulation, network, ledger, stranding |
| what the nodes say to each other | protocol |
| a desktop and its guest | desktop, guest, transfers, shelf |
| the matchmaker's leases and placement | matchmaker, policy |
| what it expects of a desktop | history, silences |
| its choices of keepers | keepers, roster, save_order |
| whole reports that show each rule | cases/ |
| long and generated tests | checks/, audit.tests |
| what tests build their offices and orders from | rooms.tests, trials.tests, samples.tests |
