#!/bin/sh
# Runs the tests of the whole package again on optimized code, where the scans use vectors and have
# lost their guards. Unlike runtime.sh, they try several sizes of word and check every offset.
set -e
stet test --optimized tests
