#!/bin/sh
# Runs the scripts on noise with their largest tables, and with more drawn ones. It takes about five
# minutes and 5 GB. Run it in an empty folder, with the built program's whole path in $PROGRAM.
set -eu

tests="$(dirname "$0")/../test"
"$tests/noisy_sweeps.py" largest
"$tests/noise_over_limit.py" 7 56
