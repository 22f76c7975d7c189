#!/bin/sh
# Runs the built program, $PROGRAM, at full size. Unlike a test, it uses real threads.
set -eu

# Each run hands out the work differently, and they all have to print the same report.
"$PROGRAM" --names 50000000 --bytes --depth 5 --threads 1 > expected
for cores in 2 3 4 16; do
  STET_CORES=$cores "$PROGRAM" --names 50000000 --bytes --depth 5 > got
  cmp expected got
done

"$PROGRAM" --names 50000000 --as-root > got
grep -q '^Walked 50,000,000 names' got

# A disk that won't fit in memory is refused at once.
code=0
STET_MEMORY=100M "$PROGRAM" --names 50000000 > got 2> error || code=$?
test "$code" = 1
test ! -s got
grep -q 'memory for at most' error

# A report that can't be written isn't passed off as a success.
code=0
"$PROGRAM" --names 1000 > /dev/full 2> error || code=$?
test "$code" = 3
grep -q 'output was lost' error
