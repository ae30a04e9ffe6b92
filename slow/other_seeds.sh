#!/bin/sh
# Runs the search of requests in src/main.tests with the 96 seeds that the gate leaves out.
#
# The gate runs every .tests file, even in slow/, so this changes the seeds in a copy of the project.
set -eu

copy=$(mktemp -d)
trap 'rm -rf "$copy"' EXIT
cd "$(dirname "$0")/.."
cp -R package.stet saved src "$copy"

others='type Seed = u8 where 32 <= it < 128'
sed "s/^type Seed = u8 where it < 32\$/$others/" src/main.tests >"$copy/src/main.tests"
if ! grep -qx "$others" "$copy/src/main.tests"; then
  echo "src/main.tests no longer has the 32 seeds that this script expects" >&2
  exit 1
fi

cd "$copy"
stet test --thorough --only "no sequence of requests"
