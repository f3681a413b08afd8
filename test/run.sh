#!/bin/sh
# Tries the built program, $PROGRAM, on real files and pipes. It runs in an empty folder.
set -eu

# The long coordinate makes a line that spans several reads of a pipe.
awk 'BEGIN {
  for (long = "x"; length(long) < 200000; long = long long) {}
  print "a,b,v"
  for (a = 0; a < 2; a++) for (b = 0; b < 5; b++) print (a ? long : "short") "," b "," a * 5 + b
}' > runs.csv

"$PROGRAM" pack runs.csv -o file.ttp -e 0 > report
grep -q '^entries: *10$' report
cat runs.csv | "$PROGRAM" pack - -o piped.ttp -e 0 > /dev/null
cmp file.ttp piped.ttp
"$PROGRAM" slice file.ttp | cmp - runs.csv

# A slice of many pieces is the same in a file, on standard output and through a named pipe.
awk 'BEGIN { print "a,b,v"; for (i = 0; i < 200000; i++) print int(i / 400) "," i % 400 "," i % 512 }' > many.csv
"$PROGRAM" pack many.csv -o many.ttp -e 0 > /dev/null
"$PROGRAM" slice many.ttp -o saved.csv
cmp saved.csv many.csv
"$PROGRAM" slice many.ttp | cmp - many.csv
"$PROGRAM" slice many.ttp -o /dev/stdout > printed.csv
cmp printed.csv many.csv
mkfifo pipe
"$PROGRAM" slice many.ttp -o pipe &
cmp pipe many.csv
wait $!

# A packed file can go to standard output.
"$PROGRAM" pack many.csv -o /dev/stdout -e 0 > printed.ttp 2> report
cmp printed.ttp many.ttp
"$PROGRAM" info many.ttp | cmp - report
"$PROGRAM" pack many.csv -o /dev/stdout -e 0 2> report | cmp - many.ttp

# An input isn't overwritten under another name.
refused() {
  status=0
  "$PROGRAM" "$@" 2> refusal || status=$?
  [ $status = 1 ]
  grep -q 'would overwrite an input' refusal
}

cp many.ttp copy.ttp
ln -s many.csv soft.csv
ln many.csv hard.csv
ln -s many.ttp soft.ttp
refused pack many.csv -o soft.csv -e 0.1
refused pack soft.csv -o many.csv -e 0.1
refused pack many.csv -o hard.csv -e 0.1
refused pack /dev/stdin -o many.csv -e 0.1 < many.csv
refused pack - -o many.csv -e 0.1 < many.csv
refused slice many.ttp -o soft.ttp
refused slice many.ttp -o /dev/stdout >> many.ttp
cmp many.csv saved.csv
cmp many.ttp copy.ttp
"$PROGRAM" pack - -o copy.ttp -e 0 < many.csv > /dev/null
cmp many.ttp copy.ttp
