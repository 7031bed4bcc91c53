#!/bin/sh
# Builds and runs each program in tests/long, side by side. They learn from hundreds of long
# histories, which would take many minutes in the unoptimized build that a test gets.
set -e
folder=$(mktemp -d)
trap 'rm -rf "$folder"' EXIT
for source in tests/long/*.stet; do
  name=$(basename "$source" .stet)
  {
    stet build "$source" -o "$folder/$name" && "$folder/$name" && touch "$folder/$name.passed"
  } > "$folder/$name.log" 2>&1 &
done

wait
status=0
for source in tests/long/*.stet; do
  name=$(basename "$source" .stet)
  if [ -e "$folder/$name.passed" ]; then
    echo "$source passed"
  else
    echo "$source failed:"
    status=1
  fi

  cat "$folder/$name.log"
done

exit $status
