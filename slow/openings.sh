#!/bin/sh
# Tries the opening of every glacier that "New glacier" picks from, which takes some minutes. The
# tests are written outside the project, where `stet test` won't find them.
set -e
work=$(mktemp -d)
trap 'rm -rf "$work"' EXIT
cp -R "$(dirname "$0")/../site/src" "$work"
cd "$work"

cat > openings.tests <<'END'
import ./src/ice/flow
import ./src/season/opening { check_opening, troubled }

fn check_from(first: Int) {
  for seed in first..first + 3333 {
    check_opening(seed, :wild)

    // Glacier 7934's own ice has no line at all.
    is_own_ice = opening.glacier(seed) == flow.generate(seed)
    expect is_own_ice == not (troubled.has(seed) or seed == 7934)
  }
}

// These are three tests so that they run side by side.
test "glaciers 1 to 3333 open, on their own ice if they can" {
  set_time_limit(30m)
  check_from(1)
}

test "so do glaciers 3334 to 6666" {
  set_time_limit(30m)
  check_from(3334)
}

test "so do glaciers 6667 to 9999" {
  set_time_limit(30m)
  check_from(6667)
}
END

stet test --optimized openings.tests
