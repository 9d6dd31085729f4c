# Borrowing idle desktops

`borrow` simulates office computers that run long guest jobs while their owners are away. A matchmaker learns each desktop's idle stretches, places the jobs, and sets how often they save to a peer over an unreliable network. A returning owner evicts the guest at once. The report says how much of the borrowed time was useful, and how much went on saving, moving and lost progress.

## Running it

    stet build -o tmp/borrow
    tmp/borrow examples/consultancy.txt
    tmp/borrow examples/consultancy.txt --chart            # draws each desktop's days
    tmp/borrow examples/consultancy.txt --log              # lists each start, save and eviction
    tmp/borrow examples/consultancy.txt --save-every 30m   # a fixed interval, for comparison
    tmp/borrow examples/consultancy.txt --seed 2           # other luck on the network

It exits with 0 after a report, even if jobs are unfinished, and with 2 for bad input. The sample's report begins:

    Finished 5 of 5 jobs in 191:29:45.

    job               useful    saving   moving      lost  unsaved  stays  finished
    bridge-stress   90:00:00   9:27:01  1:44:01   3:53:26  0:00:00     29  day 6 19:44:22
    flood-model    120:00:00  17:34:19  5:09:47  12:57:55  0:00:00     14  day 8 23:29:44

*Useful* work is in a stored checkpoint. *Moving* is loading a job onto a desktop, the first time too. *Lost* work went with a guest that had to leave, and *unsaved* work was still in a guest when the run ended. A *stay* is one spell on one desktop.

## Describing an office
Give a file like this, or `-` for standard input. Only `run`, one `job` and one `desktop` are required.

    run 7d                    # stop after this long, or when every job is finished
    speed 10MB/s              # of each transfer; this is the default
    loss 5%                   # of messages, up to 99%; none by default
    duplicates 1%             # none by default
    delay 1s-3s               # 1s by default

    job bridge 40h 2GB        # a name, the work it needs, and the size of its saved state
    job taxes 2h30m 50MB from 3 10:00    # submitted on day 3

    desktop ann
      present 1-5 09:00-12:30 13:30-17:30    # days, and then the owner's hours on them
      present 6 22:00-01:00                  # this runs past midnight
      unplugged 2,4 20:00-20:45              # cut off from the network
    desktop spare

The run starts at midnight on day 1. Numbers are whole, times may have seconds, and 1KB is 1,000 bytes.

## How the nodes behave
- **A desktop** (src/desktop.stet) reports to the matchmaker every 10 seconds, and keeps its peers' checkpoints. Its guest (src/guest.stet) loads, and then works and saves by turns, for as long as its lease is renewed.
- **The matchmaker** (src/matchmaker.stet) gives each waiting job the free desktop that should stay idle longest. It expects the median of that desktop's past stretches that began at about the same time of day and lasted longer than this one has so far.
- **A guest saves** after √(2 × save time × expected idle time) of work, and once more just before its owner is expected. It sends its state in pieces, and repeats each until it's confirmed. The peer reports the complete checkpoint, and only then does the matchmaker let older ones go.

NOTES.md has the smaller rules.

## What's proved and what's tested
Proved, about a single node:
- In a second when its owner is present, a desktop has no guest, and none works, loads or saves. Nor does one run past its lease.
- The matchmaker places a job only where the idle stretch that it expects covers the load time, and is long enough for the link to carry the whole state. A desktop takes the job only if it's still in that stretch, with the offer's load time left. How the stretch is estimated is only tested.
- A checkpoint counts as complete only when every piece has arrived. A desktop gives up a complete one only on word that the same job has one with more progress. That this word is true, and what the matchmaker drops from its own shelf, are only tested.
- The peer that the matchmaker picks to keep a job's checkpoints is never its host.

Only tested, after every second of generated offices with losses, repeats, delays and outages (src/audit.tests):
- Across all the nodes, no checkpoint goes until a newer one is complete, and none is stored on the desktop that made it.
- No job runs on two desktops at once, and every job finishes once the interruptions stop.
- Each borrowed second is counted once, and a job's useful time equals its stored progress.

Reading the office, the report's text, and that a seed repeats its run are tested by examples.
