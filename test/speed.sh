#!/bin/sh
# Races scores against single queries. A .stet script would get a development build, whose times mean
# nothing, so this makes an optimized one.
set -e
stet build tests/optimized/speed.stet -o tmp/speed
tmp/speed
