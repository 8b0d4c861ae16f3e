#!/bin/sh
# Fails if a call takes linear time. Times only say that of an optimized build.
set -eu

stet build bench/call_times.stet -o tmp/call_times > /dev/null
tmp/call_times
