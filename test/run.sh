#!/bin/sh
# Runs the built program, $PROGRAM, to each exit code and on a long ride.
set -eu

expect_exit() {
  expected=$1
  shift
  code=0
  "$PROGRAM" "$@" > out 2> err || code=$?
  [ "$code" = "$expected" ] || { echo "$*: expected exit $expected, got $code: $(cat err)"; exit 1; }
}

# Prints a plan for this distance, without its schedule. A variable with a figure's name changes it.
figures() {
  cat <<END
distance_m $1
straight_m ${straight_m:-52.7}
bend_m ${bend_m:-72.3}
mass_kg 82
drag_area_m2 0.19
rolling_resistance 0.002
max_force_n ${max_force_n:-450}
END
}

# Prints a 4 km plan that ends with this power line.
pursuit() {
  figures 4000
  printf 'power 0 1000\npower 12 490\n%s\n' "$1"
}

pursuit 'power 220 520' > pursuit.plan
expect_exit 0 pursuit.plan
grep -qx 'Finished 4000 m in 4:11.545' out
expect_exit 3 pursuit.plan --step 1
[ ! -s out ]
expect_exit 2 missing.plan

pursuit 'power 60 0' | expect_exit 1 -
grep -qx 'Stalled in the second bend of lap 8, 1926.3 m from the start, at 4:25.784.' out

(max_force_n=30; pursuit 'power 220 520') | expect_exit 0 -
grep -qx 'Finished 4000 m in 4:40.127' out

# The longest distance, with a change of power every 0.01 s, must match one steady stage.
{ figures 100000; echo 'power 0 400'; } > steady.plan
{ figures 100000; awk 'BEGIN { for (i = 0; i < 700000; i++) printf "power %.2f 400\n", i / 100 }'; } > long.plan
expect_exit 0 steady.plan
mv out steady.out
expect_exit 0 long.plan
cmp out steady.out
grep -q '^400  *100000 ' out

# The longest distance on the tightest track, where an error in the lean adds up most.
(straight_m=0 bend_m=20; figures 100000; printf 'center_of_mass_m 2\npower 0 50\n') | expect_exit 0 -
grep -qx 'Finished 100000 m in 201:41.031' out

{ figures 1000; printf 'power 0 1000\npower 12 ?\ntarget 4 0:40\n'; } | expect_exit 4 -
[ ! -s out ]
grep -qx 'pursuit: line 10: out of reach: at 3000 W the rider ends lap 4 at 0:44.655' err

# An hour with a target on every lap takes seconds. Riding each trial from the gun would take minutes.
{
  figures 56250
  awk 'BEGIN { for (i = 0; i < 225; i++) printf "power %d ?\ntarget %d %d\n", i ? 8 + 16 * i : 0, i + 1, 24 + 16 * i }'
} > hour.plan
(ulimit -t 60; expect_exit 0 hour.plan)
[ "$(grep -c '^power' out)" = 225 ]
{ figures 56250; grep '^power' out; } > found.plan
sed '1,/^$/d' out > hour.out
expect_exit 0 found.plan
cmp out hour.out

# The most splits there can be. They add up as printed, match the laps on their lines, and leave
# the rest of the report as it was.
expect_exit 0 steady.plan --splits 1
sed '/Split/,/^$/d' out | cmp - steady.out
tr -d . < out | awk '
  /^Finished/ { exit !(splits == 100000 && on_lines == 400 && $5 == elapsed && !wrong) }
  /Split/ { in_splits = 1; next }
  NF != 4 { next }
  !in_splits { lap_at[$2] = $4; next }
  {
    elapsed = $4
    total += $3
    split(elapsed, clock, ":")
    if ($1 != ++splits || $2 != splits || total != clock[1] * 60000 + clock[2]) wrong = 1
    if (lap_at[$2] == elapsed) on_lines++
  }'
