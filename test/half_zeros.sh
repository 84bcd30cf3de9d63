#!/bin/sh
# Runs bench/half_zeros.stet. A script written in Stet isn't optimized, so it couldn't be timed.

set -eu
stet build bench/half_zeros.stet -o tmp/half_zeros
tmp/half_zeros
