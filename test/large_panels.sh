#!/bin/sh
# Times two large panels on an optimized build, which is what a user would be waiting for.
set -e
stet build bench/large_panels.stet -o tmp/large_panels
tmp/large_panels
