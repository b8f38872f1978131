#!/bin/sh
# The time limits are for an optimized build, and a .stet script would get a development one.
set -e
stet build bench/many_focuses.stet -o tmp/many_focuses
tmp/many_focuses
