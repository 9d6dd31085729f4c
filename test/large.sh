#!/bin/sh
# Runs a large office on a poor network through the built program, $PROGRAM.
set -eu

awk 'BEGIN {
  print "run 7d\nloss 20%\nduplicates 5%\ndelay 1s-5s"
  for (n = 0; n < 300; n++) printf "job job%d %dh %dMB\n", n, 1 + n % 20, 10 + n * 37 % 2000
  for (n = 0; n < 100; n++) {
    printf "desktop desk%d\n", n
    printf "present 1-5 %02d:%02d-12:%02d 13:00-%02d:30\n", 7 + n % 3, n % 60, n % 45, 16 + n % 4
    if (n % 10 == 0) printf "unplugged 1-7 %02d:00-%02d:30\n", n % 24, n % 24
  }
}' > office

# Every fifth desktop is a vault, and half of those are unplugged now and then.
awk '{ print } /^desktop desk[0-9]*[05]$/ { print "vault" }' office > vaults

check_office() {
  { echo "copies $2"; cat "$1"; } | "$PROGRAM" - > report
  grep -q '^Finished 300 of 300 jobs' report || { head -1 report; exit 1; }

  # Each job's useful time is just the work that it asked for.
  awk '/^job[0-9]+  / { rows++; if ($2 != 1 + substr($1, 4) % 20 ":00:00") { print; wrong++ } }
    END { exit wrong || rows != 300 }' report
}

check_office office 1
for file in office vaults; do
  check_office $file 9

  # Fewer than nine desktops are ever unplugged at once.
  if grep stranded report; then exit 1; fi
done
