#!/usr/bin/env bash
# Runs README.md's `sh` blocks against the built server, and compares what they print with its `text`
# blocks.
set -eu
readme="$(dirname "$0")/../README.md"
if ! command -v curl > /dev/null || ! command -v jq > /dev/null; then
  echo "README.md's examples need curl and jq" > "$SKIP_FILE"
  exit 0
fi

blocks() { awk -v opening='```'"$1" '/^```/ { inside = ($0 == opening); next } inside' "$readme"; }

# The server prints a line once it's ready.
exec 3< <(HEAD_NAME=head HEAD_PASSWORD='a long password' exec "$PROGRAM" 2> server.log)
server=$!
trap 'kill $server' EXIT
read -r _ <&3

blocks sh > steps.sh
blocks text > expected.txt
bash -e steps.sh > printed.txt
test -s expected.txt
diff expected.txt printed.txt
