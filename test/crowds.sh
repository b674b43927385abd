#!/bin/sh
# Plans and checks lines whose starts crowd along a slant, so that many share each point: a
# million along one, and then fewer along each of ten random ones.
set -eu

folder=$(mktemp -d)
trap 'rm -rf "$folder"' EXIT
stet build bench/plans.stet -o "$folder/plans"
"$folder/plans" crowded_slant any_crowd
