#!/bin/sh
# Plans and checks directed lines that start along ten random lines and ten random circles.
set -eu

folder=$(mktemp -d)
trap 'rm -rf "$folder"' EXIT
stet build bench/plans.stet -o "$folder/plans"
"$folder/plans" any_slant any_circle
