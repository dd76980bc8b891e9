#!/bin/sh
# Runs the full load through an optimized build, whose vector code the other tests don't reach. The
# checksums come from untuned code, like that in tests/plain.tests.
set -e
mkdir -p tmp
stet build bench/runtime.stet -o tmp/runtime_test
tmp/runtime_test > tmp/runtime_test.out
diff tmp/runtime_test.out - <<'END'
records: 12911917469
large types: 331284
objects: 3921686029656
whole nested: 2400800800000000
whole pages: 153599988800000000
whole dense: 10009599032800
whole sparse: 603350487757600
cards: 1248709837973887
END
