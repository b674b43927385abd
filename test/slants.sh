#!/bin/sh
# Plans and checks directed lines that start along ten random lines and ten random circles.
exec sh bench/plans.sh any_slant any_circle
