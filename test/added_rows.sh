#!/bin/sh
# Compares drawn histories with their running rows alone. Without optimizing, that would take minutes.
set -e
folder=$(mktemp -d)
trap 'rm -rf "$folder"' EXIT
stet build tests/added_rows.stet -o "$folder/check"
"$folder/check"
