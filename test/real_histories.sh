#!/bin/sh
# Checks long histories that have stops, trips and blanks. Without optimizing, that would take minutes.
set -e
folder=$(mktemp -d)
trap 'rm -rf "$folder"' EXIT
stet build tests/real_histories.stet -o "$folder/check"
"$folder/check"
