# Reviews

## 2027-01-07, of f0ceba0 (vaults)
Tried, on the built program:
- 6,000 random offices, with vaults, up to 4 copies, outages, losses up to 80% and delays up to 220 seconds. A separate script checked each log against the owners' hours, and each report's times against its log. None panicked or disagreed.
- The largest numbers, odd names, CRLF, bad `vault` lines, a folder, a full disk, and the report piped back in. All were handled.
- Large runs: 10,000 jobs took 4 s, and 1,000 busy desktops 26 s for 32 hours. Long runs cost more: a year of 20 desktops took 2 minutes, and 10,000 days of one took 3.
- Keepers that come and go, and the gaps that README.md and NOTES.md name.

### Bug: a save never ends if its host and its vault are plugged in by turns
`ann` is unplugged in the even minutes, and the vault `tower` in the odd ones. `bob` is always plugged in. It takes an unusual office, with a host that has outages too.

    awk 'BEGIN { print "run 7d\njob big 3h 600MB\ndesktop bob\npresent 1-7 00:00-24:00"
      for (d = 0; d < 2; d++) {
        print d ? "desktop tower\nvault\npresent 1-7 00:00-24:00" : "desktop ann"
        for (m = d; m < 1440; m += 2)
          printf "unplugged 1-7 %d:%02d-%d:%02d\n", m / 60, m % 60, (m + 1) / 60, (m + 1) % 60
      } }' | tmp/main - --log

**The right answer:** the save ends, and the job finishes. The ticket's must-hold 2 and NOTES.md's rule 10 say that a save ends, however often a vault comes and goes. `ann` can reach `bob` and the matchmaker for half of the time, and with `tower` unplugged all week, the job finishes in 3:36:01.

**What it did:** the first save, of about a minute's data, lasted for the rest of the week. No warning is given.

    Finished 0 of 1 job in 168:00:00.
    big  0:00:00  167:50:20  0:02:03  0:00:00  0:04:26      1  no, 0% stored

It's the same without the `vault` line. A load can stick too: with `copies 2`, and its host and first keeper plugged in by turns, a 600MB job was still loading after 22 hours, though its second keeper was never unplugged.

### For the owner to decide
1. **Should a vault that's barely there be given up?** Take `run 7d`, `job big 20h 12GB`, a host whose owner is in 09:00-17:30 daily, a steady peer, and a vault that's plugged in for the first 2 seconds of every 2 minutes. Only the host is ever idle. Each save crawls until the owner evicts the guest, so the week ends with 84 hours of saving and 0% stored. Without the `vault` line, the job finishes in 44 hours.
2. **Should a stranded job ever start again?** With one copy, two 20h jobs and two vaults, unplugging the first vault for good at 10:00 on day 1 stranded both jobs for the remaining 158 hours, beside idle desktops. Starting from nothing would have finished them. README.md gives this limit, and the report says that they were stranded.
3. **Should breaks that begin within an hour of each other be told apart?** Take `run 6d`, `job a 500h 6GB from 4 12:45`, and one desktop with `present 1-6 00:00-12:00 12:40-12:50 12:55-24:00`. The routine never varies, but at 12:50 on days 4, 5 and 6 the log expects 0:39:49 of idle time, and starts a 10-minute load in the 5-minute break. That follows the median rule, but README.md said that a strict routine is predicted exactly.
4. **Should weekdays be told from weekends?** With `run 9d`, `job a 300h 12GB` and one desktop with `present 1-5,8-9 09:00-17:30`, Monday morning lost 5:44:40 of work. README.md gives this limit.
5. **When is a save under way?** (NOTES.md, question 2.) Both cases are real, and cost little. With `delay 30s`, a vault that came back just before a 600MB save took it over part way, which added up to 51 seconds. With `--save-every 1s` and 500MB, a vault that came back at 00:10:00 missed the save that began at 00:10:08, and got the one after.

## 2027-01-07, of ed6e386 (a second look)
**No new bug.** The code is the same as above, so that bug is still open. Tried, on the built program:
- Earlier builds. 2,000 random offices with no vault gave the same log, chart and report as 8271ee5, as the ticket's must-hold 1 asks. The 1,000 of those with no `copies` line also matched fff9505, apart from the stranded lines.
- The chart and the stranded times of 3,000 random offices, against their hours and logs, with losses up to 99% and delays up to 15 minutes. `--log` and `--chart` never changed a report.
- The keepers of 669,000 saves in 1,500 offices, against a separate model of the save order. Saves just after a change of outages were left out.
- NOTES.md's rule 7, on 2,800 guests in tight breaks, with up to 9 copies, delays and repeats. Each stored some work.
- Load times beyond the tested range, with losses up to 95% and delays up to 5 minutes. The estimate still covers the average.
- A file cut at every byte, given twice or reached through a link, control characters in names, and odd options.
- A month of 50 desktops with long queues. 20,000 small jobs took 31 s, and 3,000 that fit nowhere took 61 s.

### For the owner to decide
Both follow the rules in README.md, but its limits don't warn of them.

6. **Should the matchmaker learn a host's outages, as it does its owner's hours?** It keeps choosing a desktop that drops its guest at the same time every night, so a job can borrow for ever and get nowhere, beside a desktop that would finish it. SPEC.md speaks of "each machine's history of interruptions". One 5-minute outage a night is enough:

       run 30d
       job big 20h 100GB
       desktop ann
         present 1-30 09:00-17:00
         unplugged 1-30 03:00-03:05
       desktop bob
         present 1-30 09:00-17:30

   The job borrowed 306 hours and stored nothing after day 2, ending at 22%, while `bob` went unused for 459 hours. Only the log mentions the lost leases. With `ann` left out of the office, it finishes in 97:34:26. A 12GB job fares as badly on a host that's unplugged for 5 minutes each hour.
7. **Should a guest skip its last save when it has time to finish?** Saving just before the owner is expected can use up the time that the final state needed:

       run 60d
       job a 5m10s 12GB from 3 00:00
       desktop ann
         present 1-60 00:00-12:00 12:45:30-24:00

   The first break is long enough to load, finish and save, and with `--save-every 1h` the job finishes on day 3. With learned saves it stores 16 seconds of work a day, and finishes on day 22. It takes a job that would only just finish in the break, and more often costs one extra stay: `job a 20m 12GB from 3 00:00`, in a daily break of 12:00-13:01, finishes a day late.
