#!/bin/sh
# Runs scripts from test/ at sizes that take too long for the gate. Run `stet build` first.
#
#     slow/full_size.sh [herd_year | later_months | busy_server]...
#
# With no name, it runs all three.
set -e
top=$(cd "$(dirname "$0")/.." && pwd)
export PROGRAM="$top/tmp/main" PORT="${PORT:-7400}"
folder=$(mktemp -d)
trap 'rm -r "$folder"' EXIT

[ $# -gt 0 ] || set -- herd_year later_months busy_server
for name in "$@"; do
  cd "$(mktemp -d "$folder/XXXXXX")"
  case $name in
    # Each of 30 animals has a year of readings.
    herd_year) DAYS=365 "$top/test/real_herds.py" ;;
    # A herd is continued after 60 days of newer readings.
    later_months) DAYS=60 "$top/test/real_later.py" ;;
    # The server has 31 million readings, and 256 MB.
    busy_server) READINGS=300000 MEGABYTES=256 SECONDS_BUSY=60 "$top/test/real_load.py" ;;
    *) echo "there's no run named $name" >&2; exit 2 ;;
  esac
done
