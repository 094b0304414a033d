#!/bin/sh
set -e

# The other tests run vector code a lane at a time. This checks the real instructions at the edges
# and at full size, with the widest vectors that this processor has, and then without AVX-512.
check() {
  stet build "$1" -o "$2"
  "$2"
  stet build "$1" --no-avx512 -o "$2-no-avx512"
  "$2-no-avx512"
}

mkdir -p tmp
check checks/edges.stet tmp/edges
check bench/main.stet tmp/bench
check bench/upkeep.stet tmp/upkeep
