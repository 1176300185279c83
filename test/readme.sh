#!/bin/sh
# Runs README.md's examples in a new program. Each line that prints ends with what it should print.
set -eu

package=$PWD
work=$(mktemp -d)
trap 'rm -rf "$work"' EXIT

stet new "$work/example" tool empty > /dev/null
cd "$work/example"
stet add "$package" local/heard

examples=$(grep -c '^```stet$' "$package/README.md")
for example in $(seq "$examples"); do
  awk -v wanted="$example" '
    /^```/ { is_inside = $0 == "```stet" && ++seen == wanted; next }
    is_inside
  ' "$package/README.md" > src/main.stet

  sed -n 's|.*Console\.print.*  // ||p' src/main.stet > expected
  test -s expected

  stet run > printed
  diff expected printed
done
