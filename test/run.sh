#!/bin/sh
# Runs the built program, $PROGRAM, on a short feed.
set -eu

cat > map.csv <<'END'
id,from,to,one_way,shape
a,1,2,true,"LINESTRING (0 0, 0.01 0)"
END

printf '7,0,0,0.002\n7,30,0,0.004\n' | "$PROGRAM" --map map.csv > out
grep -q '"street":"a".*"seconds":30.000' out
