#!/bin/sh
# Runs the built program, $PROGRAM, on a live feed through a real pipe.
set -eu

cat > map.csv <<'END'
id,from,to,one_way,shape
a,1,2,true,"LINESTRING (0 0, 0.01 0)"
END

# Waits for up to 60 s until the output has this text.
wait_for() {
  for _ in $(seq 600); do
    if grep -qF -- "$1" out; then return; fi
    sleep 0.1
  done
  echo "expected '$1', but got: $(cat out)"
  exit 1
}

mkfifo feed
"$PROGRAM" --map map.csv --silence 4s > out < feed &
worker=$!
exec 3> feed

# The feed stays open, so only real time can close this trip.
printf '7,0,0,0.002\n7,2,0,0.0022\n' >&3
wait_for '"seconds":2.000'
wait_for '"reason":"silence"'

printf '8,60,0,0.002\n8,63,0,0.0022\n' >&3
wait_for '"seconds":3.000'
kill -TERM "$worker"
code=0
wait "$worker" || code=$?
test "$code" = 143
grep -q '"trip_closed","vehicle":"8"' out
