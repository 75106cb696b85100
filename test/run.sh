#!/bin/sh
# Runs the built program, $PROGRAM, on the examples. It starts in an empty folder.
set -eu

examples=$(dirname "$0")/../examples

audit_example() {
  "$PROGRAM" "$examples/log.csv" --stages "$examples/stages.csv" --max-gap 1h \
    --zone America/Chicago "$@"
}

code=0
audit_example > report.txt || code=$?
[ "$code" = 1 ] || { echo "expected exit code 1, but got $code"; exit 1; }
diff "$examples/report.txt" report.txt

code=0
audit_example --brief > report.txt || code=$?
[ "$code" = 1 ] || { echo "expected exit code 1, but got $code"; exit 1; }
diff "$examples/brief_report.txt" report.txt

"$PROGRAM" "$examples/pots.csv" --stages "$examples/stages.csv" --max-gap 1h --zone America/Chicago \
  --cooked 165 --max-heating 2h --reheats 1 > report.txt
diff "$examples/pots_report.txt" report.txt

# A report that couldn't be saved mustn't look like a verdict.
if [ -w /dev/full ]; then
  code=0
  audit_example > /dev/full 2> error.txt || code=$?
  [ "$code" = 3 ] || { echo "expected exit code 3, but got $code"; exit 1; }
  grep -q 'the report is incomplete' error.txt
fi
