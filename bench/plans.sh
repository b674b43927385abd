#!/bin/sh
# Builds plans.stet, and plans and checks the drawings that are named, or all of them if none is.
# Run it from the top folder. Several scripts in test/ call it, so that they can run side by side.
set -eu

folder=$(mktemp -d)
trap 'rm -rf "$folder"' EXIT
stet build bench/plans.stet -o "$folder/plans"
"$folder/plans" "$@"
