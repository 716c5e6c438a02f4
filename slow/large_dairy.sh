#!/bin/sh
# Runs test/large_dairy.py on 4,000 farms, or on $FARMS, in a database of its own. It takes about
# ten minutes, and prints each request's time.
set -eu
cd "$(dirname "$0")/.."
stet build

DATA=$(mktemp -d)
trap 'rm -rf "$DATA"' EXIT
unset DATABASE_URL
export DATA FARMS="${FARMS:-4000}" PORT="${PORT:-8091}" PROGRAM=tmp/main
URL="http://127.0.0.1:$PORT" kit/bin/with-database test/large_dairy.py
