#!/bin/sh
# Runs test/largest.py with the most requests for corrections in all 50 departments. That takes
# several minutes, so the gate doesn't do it. Run `stet build` first.
set -e
top=$(cd "$(dirname "$0")/.." && pwd)
folder=$(mktemp -d)
trap 'rm -rf "$folder"' EXIT
cd "$folder"
PROGRAM=$top/tmp/main PORT=${PORT:-8099} python3 "$top/test/largest.py" 50
