#!/bin/sh
set -e

# The other tests run vector code a lane at a time. This checks the real instructions at full size,
# with the widest vectors that this processor has, and then without AVX-512.
mkdir -p tmp
stet build bench/main.stet -o tmp/bench
tmp/bench
stet build bench/main.stet --no-avx512 -o tmp/bench-no-avx512
tmp/bench-no-avx512
