#!/bin/sh
# On long histories, an optimized build has to give the plain version's answers to the last bit, with
# any number of cores, and with or without AVX-512.
set -e
folder=$(mktemp -d)
trap 'rm -rf "$folder"' EXIT
stet build tests/at_scale.stet -o "$folder/wide"
stet build tests/at_scale.stet --no-avx512 -o "$folder/narrow"
"$folder/wide" plain > "$folder/plain"
test -s "$folder/plain"
for build in wide narrow; do
  for cores in 1 2 3 4 7; do
    STET_CORES=$cores "$folder/$build" > "$folder/real" 2> "$folder/log"
    if ! grep -q "cores: $cores\$" "$folder/log"; then
      echo "STET_CORES=$cores wasn't taken up:"
      cat "$folder/log"
      exit 1
    fi

    if ! cmp -s "$folder/plain" "$folder/real"; then
      echo "with $cores cores, the $build build's answers (>) aren't the plain ones (<):"
      diff "$folder/plain" "$folder/real" | head -20
      exit 1
    fi
  done
done
