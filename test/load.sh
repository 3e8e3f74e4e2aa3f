#!/bin/sh
# Runs the benchmark's loads at full size. Those that the workers can carry have to lose nothing,
# and overload mustn't shrink the batches to the point where little gets through. A burst may
# only cost as many items as it brought.
set -e
stet build bench/main.stet -o tmp/bench
tmp/bench > tmp/bench.txt
cat tmp/bench.txt
grep -q '^light: 200000 served' tmp/bench.txt
grep -q '^deep queue: 100000 served' tmp/bench.txt
awk '/^overloaded:/ { served = $2 } END { exit !(served >= 33000) }' tmp/bench.txt
awk '/^burst:/ { served = $2 } END { exit !(served >= 195000) }' tmp/bench.txt
