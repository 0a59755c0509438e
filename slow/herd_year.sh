#!/bin/sh
# Runs test/real_herds.py with a year of readings for each of its 30 animals. Run `stet build` first.
set -e
top=$(cd "$(dirname "$0")/.." && pwd)
folder=$(mktemp -d)
trap 'rm -r "$folder"' EXIT
cd "$folder"
DAYS=365 PROGRAM="$top/tmp/main" PORT=${PORT:-7400} "$top/test/real_herds.py"
