#!/bin/sh
# Runs the large board with 2,000 followers. Hashing their passwords takes over a minute, so the
# gate leaves this out. Run `stet build` first.
set -e
top=$(cd "$(dirname "$0")/.." && pwd)
scratch=$(mktemp -d)
trap 'rm -rf "$scratch"' EXIT
cd "$scratch"
export PORT="${PORT:-8123}"
FOLLOWERS=2000 PROGRAM="$top/tmp/main" URL="http://127.0.0.1:$PORT" DATA=data \
  python3 "$top/test/large_board.py"
