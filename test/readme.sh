#!/bin/sh
# Runs README.md's example in a new program. Each line that prints ends with what it should print.
set -eu

package=$PWD
work=$(mktemp -d)
trap 'rm -rf "$work"' EXIT

stet new "$work/example" tool empty > /dev/null
cd "$work/example"
stet add "$package" local/heard

sed -n '/^```stet$/,/^```$/p' "$package/README.md" | grep -v '^```' > src/main.stet
sed -n 's|.*Console\.print.*  // ||p' src/main.stet > expected
test -s expected

stet run > printed
diff expected printed
