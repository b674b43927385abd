#!/bin/sh
# Plans and checks a million lines in every shape, in about four minutes. Run it from the top folder.
exec sh bench/plans.sh
