#!/bin/sh
# Tries the built program, $PROGRAM, on real files and pipes. It runs in an empty folder.
set -eu

# The long coordinate makes a line that spans several reads of a pipe.
awk 'BEGIN {
  for (long = "x"; length(long) < 200000; long = long long) {}
  print "a,b,v"
  for (a = 0; a < 2; a++) for (b = 0; b < 5; b++) print (a ? long : "short") "," b "," a * 5 + b
}' > runs.csv

"$PROGRAM" pack runs.csv -o file.ttp -e 0 > report
grep -q '^entries: *10$' report
cat runs.csv | "$PROGRAM" pack - -o piped.ttp -e 0 > /dev/null
cmp file.ttp piped.ttp
"$PROGRAM" slice file.ttp | cmp - runs.csv
