#!/bin/sh
# Runs the built program, $PROGRAM, at full size. Unlike a test, it uses real threads and memory.
# There's a function for each subject, and they're called at the end.
set -eu

list="--tidy --bytes --top 100 --keep /backups/day-7 --keep /home/jun --keep /spool"

# This plan has a dozen folders.
plan="--bytes --keep /backups/day-7 --keep /home/bo --delete /backups"
for member in ann bo chidi dara eli farah gus hana jun; do
  plan="$plan --delete /home/$member"
done

expect_refusal() {
  limit=$1
  shift
  code=0
  STET_MEMORY=$limit "$PROGRAM" "$@" > got 2> error || code=$?
  test "$code" = 1
  test ! -s got
  grep -q 'not enough memory' error
}

# Takes some runs of one kind that are refused. Lowering any option that a refusal names has to be
# enough for one of them.
expect_useful_advice() {
  for run in "$@"; do
    expect_refusal 17M $run
    for option in $(grep -o -- '--[a-z]*' error); do
      is_useful=false
      for other in "$@"; do
        if STET_MEMORY=17M "$PROGRAM" $other $option 1 > got 2> error; then is_useful=true; fi
      done
      $is_useful || { echo "a smaller $option can't help with $run" >&2; exit 1; }
    done
  done
}

# Each run hands out the work differently, and they all have to print the same.
check_threads() {
  "$PROGRAM" --names 50000000 --bytes --depth 5 --threads 1 > expected
  for cores in 2 3 4 16; do
    STET_CORES=$cores "$PROGRAM" --names 50000000 --bytes --depth 5 > got
    cmp expected got
  done

  "$PROGRAM" --names 50000000 $list --threads 1 > expected
  STET_CORES=16 "$PROGRAM" --names 50000000 $list > got
  cmp expected got

  "$PROGRAM" --names 50000000 $plan --depth 5 --threads 1 > expected
  STET_CORES=16 "$PROGRAM" --names 50000000 $plan --depth 5 > got
  cmp expected got
}

check_scale() {
  "$PROGRAM" --names 50000000 --as-root > got
  grep -q '^Walked 50,000,000 names' got

  # One folder frees what its row says.
  "$PROGRAM" --names 50000000 --bytes | awk '$4 == "/home/jun/" { print $1 }' > expected
  "$PROGRAM" --names 50000000 --bytes --delete /home/jun | awk '$2 == "freed," { print $1 }' > got
  test -s got
  cmp expected got

  # On the largest disk, a list takes what a report does, at any --depth.
  STET_MEMORY=500M "$PROGRAM" --names 4000000000 $list --depth 1000 > got
  test "$(grep -c '[0-9].* /.*/$' got)" = 100
  grep -qx '  /backups/' got

  # So does a plan, which is about 120 MB.
  STET_MEMORY=500M "$PROGRAM" --names 4000000000 $plan --as-root > got
  grep -q ' 480,000,000  /backups/$' got
}

check_memory_limit() {
  # The usual report takes under 10 MB, so a small machine gets the same one.
  "$PROGRAM" --names 50000000 --as-root > expected
  STET_MEMORY=100M "$PROGRAM" --names 50000000 --as-root > got
  cmp expected got

  # These reports were measured to take 600 MB, 23 MB and 27 MB.
  expect_refusal 100M --names 50000000 --depth 1000
  expect_refusal 17M --names 1000000 --as-root --bytes --top 1000000 --depth 1000
  expect_refusal 17M --names 1000000 --as-root --bytes --top 1000000

  # A list is judged in the same way.
  expect_refusal 17M --names 1000000 --as-root --bytes --top 1000000 --tidy --keep /spool
  expect_refusal 17M --names 1000 --tidy $(yes -- --keep=/ | head -n 50000)

  # So is a plan. These take 8 MB, 750 MB and 25 MB.
  STET_MEMORY=100M "$PROGRAM" --names 50000000 --delete /home/ann > got
  expect_refusal 100M --names 50000000 --delete /home/ann --depth 1000
  expect_refusal 17M --names 1000 $(yes -- --delete=/ | head -n 50000)
}

check_memory_advice() {
  # Plans are left out, as they share the report's message though --top doesn't change their memory.
  disk="--names 1000000 --as-root"
  expect_useful_advice "$disk --top 1000000" "$disk --top 0 --depth 1000"
  expect_useful_advice "$disk --tidy --top 1000000" \
    "$disk --tidy --top 1000000 --depth 1000 --keep /spool"

  for kind in / --delete=/home/ann; do
    expect_refusal 17M $disk --depth 1000 $kind
    grep -qx 'whodu: not enough memory, so try a smaller --depth, --top or --names' error
  done

  # A list has advice of its own, since --depth changes nothing in it.
  expect_refusal 32M --names 200000000 --seed 257 --tidy --keep /home
  grep -qx 'whodu: not enough memory, so try a smaller --top or --names, or keep less' error
  STET_MEMORY=32M "$PROGRAM" --names 200000000 --seed 257 --tidy > got
}

# A report that can't be written isn't passed off as a success.
check_lost_output() {
  code=0
  "$PROGRAM" --names 1000 > /dev/full 2> error || code=$?
  test "$code" = 3
  grep -q 'output was lost' error
}

check_threads
check_scale
check_memory_limit
check_memory_advice
check_lost_output
