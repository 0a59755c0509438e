#!/bin/sh
# Runs test/real_load.py with 31 million readings and 256 MB. Run `stet build` first.
set -e
top=$(cd "$(dirname "$0")/.." && pwd)
folder=$(mktemp -d)
trap 'rm -r "$folder"' EXIT
cd "$folder"
READINGS=300000 MEGABYTES=256 SECONDS_BUSY=60 PROGRAM="$top/tmp/main" PORT=${PORT:-7400} \
  "$top/test/real_load.py"
