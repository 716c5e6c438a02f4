#!/bin/sh
# Runs test/large_dairy.py on 4,000 farms, or on $FARMS, in a database of its own. It takes about
# ten minutes, and prints each request's time.
#
# Its second, heavier dairy, where every farm has had a positive, is already at the server's 30 s
# limit with 4,000 farms. So this can fail with a 504 though nothing has become slower: in one run
# on four idle cores, that dairy's list took 27.6 s, and the last list got 504. The first dairy's
# list and reports took 22 s at most.
set -eu
cd "$(dirname "$0")/.."
stet build

DATA=$(mktemp -d)
trap 'rm -rf "$DATA"' EXIT
unset DATABASE_URL
export DATA FARMS="${FARMS:-4000}" PORT="${PORT:-8091}" PROGRAM=tmp/main
URL="http://127.0.0.1:$PORT" kit/bin/with-database test/large_dairy.py
