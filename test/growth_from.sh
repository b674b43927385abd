#!/bin/sh
# Checks that the work is still linear with a preferred start.
exec sh test/growth.sh from
