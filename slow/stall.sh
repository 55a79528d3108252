#!/bin/sh
# Runs test/stall.py with a stall of a whole minute. Run it from the project's top, after stet build.
set -e
top=$PWD
folder=$(mktemp -d)
trap 'rm -r "$folder"' EXIT
cd "$folder"
PROGRAM="$top/tmp/main" SKIP_FILE=/dev/stderr "$top/test/stall.py" 60
