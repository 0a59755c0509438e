#!/bin/sh
# Runs test/real_later.py with 60 days of newer readings. Run `stet build` first.
set -e
top=$(cd "$(dirname "$0")/.." && pwd)
folder=$(mktemp -d)
trap 'rm -r "$folder"' EXIT
cd "$folder"
DAYS=60 PROGRAM="$top/tmp/main" PORT=${PORT:-7400} "$top/test/real_later.py"
