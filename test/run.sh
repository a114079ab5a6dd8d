#!/bin/sh
# Takes one project through the built program, with the real clock and a real file.
set -eu

consult() { "$PROGRAM" office.json "$@"; }

expect_text() {
  grep -qF -- "$2" "$1" || { echo "expected '$2' in $1, but got: $(cat "$1")"; exit 1; }
}

consult init --review 30 --information 14 --survey 60 --discovery 2 > out
ls -l office.json > out
expect_text out '-rw-------'

consult add H9 --agency 'State DOT' > out
consult submit H9 Pad=A,B@1m --on 2020-01-06 > out
consult deadlines > out
expect_text out '2020-02-05  OVERDUE'
consult summary H9 > out
expect_text out 'The tribe has not agreed'

# Eight people log at once, and every entry is kept.
for number in 1 2 3 4 5 6 7 8; do
  consult raise H9 concern --area Pad --confidential "secret $number" > "out$number" &
done
wait
consult history H9 > out
[ "$(grep -c secret out)" = 8 ] || { echo "an entry was lost: $(cat out)"; exit 1; }

consult summary H9 > out
expect_text out 'A concern is unresolved'
if grep secret out; then exit 1; fi
