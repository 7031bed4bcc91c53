#!/bin/sh
# Checks 130 long histories of mixed running. Without optimizing, that would take minutes.
set -e
folder=$(mktemp -d)
trap 'rm -rf "$folder"' EXIT
stet build tests/ways_of_running.stet -o "$folder/check"
"$folder/check"
