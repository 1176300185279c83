#!/bin/sh
# Adds this package to a new program, as README.md says to, and releases and runs that program.
#
# heard.stet is generic, so an importer's release checks it again for the importer's own types of
# member. That can fail even though this package's proofs and tests all pass.
set -eu

package=$PWD
work=$(mktemp -d)
trap 'rm -rf "$work"' EXIT

stet new "$work/importer" tool empty > /dev/null
cd "$work/importer"
stet add "$package" local/heard

cat > src/main.stet <<'STET'
import local/heard { Contact, Tracker }

data Host { rack: Int, name: Text }
Host is Ordered

data Port { host: Host, number: u16 }
Port is Ordered

// Calls everything that the package offers. The members have to be in sorted order.
fn report<Member: Key + Ordered + Copy + Owned>(kind: Str, a: Member, b: Member, c: Member) {
  var tracker = Tracker<Member>.new(:any_hops)
  tracker.add_member(c)
  tracker.add(Contact { from: b, to: a, at: 2, transit: 3 })
  tracker.add(Contact { from: c, to: b, at: 1, is_mutual: true })
  tracker.clean(b, at: 6)
  tracker.advance_to(4)

  table = tracker.table_at(tracker.now() + 1)
  cleaned = tracker.table_at(6)
  answers = [
    table.time() == 5,
    table.members() == [a, b, c],
    table.latest_departure(c, a) == 1,
    table.affected_by(b, since: 2) == [a, b],
    table.known_to_all().into_list() == [(b, 1), (c, 1)],
    table.known_to([a]).into_list() == [(a, 5), (b, 2), (c, 1)],
    cleaned.latest_held(c, a) == 1,
    cleaned.holders_of(c, since: 1) == [a, c],
  ]

  Console.print("{kind}: {if answers.has(false) { "{answers}" } else { "ok" }}")
}

fn main() {
  (db, web) = (Host { rack: 1, name: "db" }, Host { rack: 1, name: "web" })
  report<Int>("Int", -1, 0, 7)
  report<u8>("u8", 1, 2, 255)
  report<Text>("Text", "", "Vat", "vat")
  report<(Int, Int)>("pair of Ints", (0, 9), (1, 0), (1, 1))
  report<(Text, Int)>("mixed pair", ("a", 9), ("b", 0), ("b", 1))
  report<Host>("record", db, web, Host { rack: 2, name: "cache" })
  report<Port>(
    "nested record",
    Port { host: db, number: 80 },
    Port { host: web, number: 22 },
    Port { host: web, number: 80 },
  )
}
STET

stet release -o out/importer
out/importer > answers
diff - answers <<'ANSWERS'
Int: ok
u8: ok
Text: ok
pair of Ints: ok
mixed pair: ok
record: ok
nested record: ok
ANSWERS
