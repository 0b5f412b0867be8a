#!/bin/sh
# Checks the largest inputs. A .stet script would get a development build, which isn't the code that
# users run, so this makes an optimized one.
set -e
stet build tests/optimized/largest.stet -o tmp/largest
tmp/largest
