# Notes

## Open questions about the spec
- **What does "stored elsewhere" mean?** It's taken as "on another node than the desktop that ran the job". The newer checkpoint may be on the same peer as the older one.
- **May a desktop keep and serve checkpoints while its owner is present?** It's taken that it may, since that's disk and network service and no guest runs. Otherwise no job could resume in office hours.
- **What's expected of a desktop that has no history, or has outlasted all of it?** That it stays idle for as long again as it has been idle. So a first job waits about its own load time before it's placed.

## Rules that must always hold
1. No guest job works, loads or saves on my desktop while I'm at it. It's gone in the second that I return.
2. My job's older checkpoint is kept until a newer one is completely stored elsewhere, whatever the network does.
3. My job never goes where the expected idle stretch is shorter than the time needed to load it.
4. My job never runs on two desktops at once.
5. The report counts each borrowed second once, and calls work useful only if it's in a stored checkpoint.
6. The same office and seed always give the same report.
