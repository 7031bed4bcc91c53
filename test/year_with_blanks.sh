#!/bin/sh
# Checks a whole year that has blanks, in an optimized build, so that the times it logs are real.
set -e
folder=$(mktemp -d)
trap 'rm -rf "$folder"' EXIT
stet build tests/year_with_blanks.stet -o "$folder/check"
"$folder/check"
