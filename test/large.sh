#!/bin/sh
# Runs the built program, $PROGRAM, on a million readings: as one batch, and as many small ones.
set -eu

printf 'start,target,allowed\n135,70,200h\n70,41,200h\n' > stages.csv

# Writes $1 batches of $2 readings, a second apart, interleaved and with the newest first.
write_log() {
  awk -v batches="$1" -v readings="$2" 'BEGIN {
    print "batch,time,temperature"
    for (s = readings - 1; s >= 0; s--)
      for (b = 0; b < batches; b++)
        printf "pot %d,2027-01-%02d %02d:%02d:%02d,%.4f\n",
          b, 1 + s / 86400, s / 3600 % 24, s / 60 % 60, s % 60, 140 - 100 * s / (readings - 1)
  }' > log.csv
}

expect_all_to_pass() {
  write_log "$1" "$2"
  "$PROGRAM" log.csv --stages stages.csv --max-gap 1s --zone Europe/London > report.txt
  tail -n 1 report.txt | grep -q ": $1 passed, 0 failed as too slow, 0 failed as unproven"
  [ "$(grep -c '^ *[0-9][0-9]*  2027-' report.txt)" = 1000000 ]
}

expect_all_to_pass 1 1000000
expect_all_to_pass 100000 10

# Writes $1 pots of $2 readings, each of which goes from 40 to 170 and back ten times.
write_pots() {
  awk -v batches="$1" -v readings="$2" 'BEGIN {
    print "batch,time,temperature"
    period = readings / 10
    for (s = readings - 1; s >= 0; s--)
      for (b = 0; b < batches; b++) {
        from_peak = 2 * (s % period) / period - 1
        if (from_peak < 0) from_peak = -from_peak
        printf "pot %d,2027-01-%02d %02d:%02d:%02d,%.4f\n",
          b, 1 + s / 86400, s / 3600 % 24, s / 60 % 60, s % 60,
          s == readings - 1 ? 40 : 170 - 130 * from_peak
      }
  }' > log.csv
}

audit_pots() {
  "$PROGRAM" log.csv --stages stages.csv --max-gap 1s --zone Europe/London \
    --cooked 165 --max-heating 20h --reheats 9 "$@"
}

expect_nine_reheats() {
  write_pots "$1" "$2"
  audit_pots > report.txt
  tail -n 1 report.txt | grep -q ": $1 passed, 0 failed as too slow, 0 failed as unproven"
  [ "$(grep -c '^ *[0-9][0-9]*  2027-' report.txt)" = 1000000 ]
  [ "$(grep -c '  cooked$' report.txt)" = "$1" ]
  [ "$(grep -c '  reheated$' report.txt)" = $(($1 * 9)) ]

  # A pot has its Batch line, the headings, a cook, 20 stages, 9 reheats and an empty line.
  audit_pots --brief > brief.txt
  [ "$(wc -l < brief.txt)" -eq $((3 + $1 * 33 + 1)) ]
  [ "$(tail -n 1 brief.txt)" = "$(tail -n 1 report.txt)" ]
}

expect_nine_reheats 1 1000000
expect_nine_reheats 25000 40
