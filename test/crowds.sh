#!/bin/sh
# Plans and checks lines whose starts crowd along a slant, so that many share each point.
set -eu

folder=$(mktemp -d)
trap 'rm -rf "$folder"' EXIT
stet build bench/plans.stet -o "$folder/plans"
"$folder/plans" crowded_slant
