#!/bin/sh
# Runs the whole of the benchmark's load through an optimized build. The answers here are those of
# the map as it was before it was tuned.
set -e
mkdir -p tmp
stet build bench/timeline.stet -o tmp/timeline
tmp/timeline 1 > tmp/timeline.out
diff - tmp/timeline.out <<END
Int, named: 1000000 entries are left, with checksum -8028639445670348254
Int, automatic: 1000000 entries are left, with checksum 6647289969007863162
Text, named: 250000 entries are left, with checksum 7557553437878628664
Text, automatic: 250000 entries are left, with checksum 9205840123706112504
END
