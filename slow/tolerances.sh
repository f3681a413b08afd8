#!/bin/sh
# Runs the scripts on rough sweeps and failed runs with more drawn tables. It takes about five
# minutes. Run it in an empty folder, with the built program's whole path in $PROGRAM.
set -eu

tests="$(dirname "$0")/../test"
"$tests/rough_sweeps.py" all
"$tests/failed_runs.py" 24
