#!/bin/sh
# Plans and checks a million lines in each of the main shapes. slow/plans.sh has the rest too.
set -eu

folder=$(mktemp -d)
trap 'rm -rf "$folder"' EXIT
stet build bench/plans.stet -o "$folder/plans"
"$folder/plans" rows scattered_boxes clusters slanted_line burst funnel \
  feather long_feather shallow_feather seesaw
