#!/bin/sh
# Checks that a program which imports this package can't change a tracker by writing to its table.
set -eu

package=$PWD
work=$(mktemp -d)
trap 'rm -rf "$work"' EXIT

stet new "$work/misuse" tool empty > /dev/null
cd "$work/misuse"
stet add "$package" local/heard

cat > src/main.stet <<'STET'
import local/heard { Contact, Tracker }

fn main() {
  var plant = Tracker<Text>.new(:any_hops)
  earlier = plant.table_at(0)
  plant.add(Contact { from: "silo", to: "vat", at: 9 })

  edit table = plant.table_at(12)
  table = copy earlier
  Console.print("The clock is at {plant.now()}, with members {plant.table_at(12).members()}")
}
STET

if stet run > printed 2>&1; then
  echo "A tracker's table was overwritten:"
  cat printed
  exit 1
fi

grep 'error: not-a-place: .*plant.table_at(12)' printed
