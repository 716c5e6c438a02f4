#!/bin/sh
# Runs test/real_size.py on 1,000 farms, or on $FARMS, in a database of its own. It takes about
# two minutes, and prints each request's time.
set -eu
cd "$(dirname "$0")/.."
stet build

DATA=$(mktemp -d)
trap 'rm -rf "$DATA"' EXIT
unset DATABASE_URL
export DATA FARMS="${FARMS:-1000}" PORT="${PORT:-8091}" PROGRAM=tmp/main
URL="http://127.0.0.1:$PORT" kit/bin/with-database test/real_size.py
