#!/bin/sh
# Plans and checks a million lines in each of the main shapes. slow/plans.sh has the rest too.
exec sh bench/plans.sh rows scattered_boxes clusters slanted_line burst funnel \
  feather long_feather shallow_feather seesaw
