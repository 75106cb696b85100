#!/bin/sh
# Runs the built program, $PROGRAM, on a million readings: as one batch, and as many small ones.
set -eu

printf 'start,target,allowed\n135,70,200h\n70,41,200h\n' > stages.csv

# Writes $1 batches of $2 readings, a second apart, interleaved and with the newest first.
write_log() {
  awk -v batches="$1" -v readings="$2" 'BEGIN {
    print "batch,time,temperature"
    for (s = readings - 1; s >= 0; s--)
      for (b = 0; b < batches; b++)
        printf "pot %d,2027-01-%02d %02d:%02d:%02d,%.4f\n",
          b, 1 + s / 86400, s / 3600 % 24, s / 60 % 60, s % 60, 140 - 100 * s / (readings - 1)
  }' > log.csv
}

expect_all_to_pass() {
  write_log "$1" "$2"
  "$PROGRAM" log.csv --stages stages.csv --max-gap 1s --zone Europe/London > report.txt
  tail -n 1 report.txt | grep -q ": $1 passed, 0 failed as too slow, 0 failed as unproven"
  [ "$(grep -c '^ *[0-9][0-9]*  2027-' report.txt)" = 1000000 ]
}

expect_all_to_pass 1 1000000
expect_all_to_pass 100000 10
