#!/bin/sh
# Checks what README.md says about its example.
set -eu

examples="$(dirname "$0")/../examples"
"$PROGRAM" --map "$examples/streets.csv" --layovers "$examples/layovers.csv" --zone Europe/Rome \
  --corridors "$examples/corridors.csv" < "$examples/positions.csv" > out

# Each line that it shows is printed, byte for byte.
sed -n 's/^    {/{/p' "$examples/../README.md" > shown
test "$(wc -l < out)" -eq 19
test "$(grep -cxFf shown out)" = 5

grep -q '"stretch","vehicle":"12".*"street":"2"' out
test "$(grep -c '"stretch","vehicle":"12".*"street":"3"' out)" = 0
grep -q '"name":"School Hill","direction":"forward".*"mean_seconds":7[0-9]\.' out
grep -q '"corridor":"Market to school".*"buses":1,' out
grep -q '"break","vehicle":"31".*"off_map"' out
