#!/bin/sh
# Plans and checks lines whose starts crowd along a slant, so that many share each point: a
# million along one, and then fewer along each of ten random ones.
exec sh bench/plans.sh crowded_slant any_crowd
