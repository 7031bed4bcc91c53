#!/bin/sh
# Runs the whole replay in an optimized build, with real vectors and threads. Its episodes and its
# digest have to be those that were recorded from tests/plain.stet, which takes minutes to give them.
set -e
folder=$(mktemp -d)
trap 'rm -rf "$folder"' EXIT
stet build bench/replay.stet -o "$folder/replay"
"$folder/replay" > "$folder/answers"
if [ "$(cksum < "$folder/answers")" != "1743033043 11799" ]; then
  echo "the replay's answers have changed, to these:"
  cat "$folder/answers"
  exit 1
fi
