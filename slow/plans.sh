#!/bin/sh
# Plans and checks a million lines in every shape, in about four minutes. Run it from the top folder.
set -eu

folder=$(mktemp -d)
trap 'rm -rf "$folder"' EXIT
stet build bench/plans.stet -o "$folder/plans"
"$folder/plans"
