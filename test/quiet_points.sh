#!/bin/sh
# Tries drifts at the quiet points of 200 histories. Without optimizing, that would take minutes.
set -e
folder=$(mktemp -d)
trap 'rm -rf "$folder"' EXIT
stet build tests/quiet_points.stet -o "$folder/check"
"$folder/check"
