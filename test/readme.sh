#!/bin/sh
# Each example in README.md has to run as shown, and print what the comments on its prints say.
set -eu
package=$PWD
work=$(mktemp -d)
trap 'rm -rf "$work"' EXIT

awk -v to="$work/example" '
  /^```stet$/ { file = to (++count) ".stet"; next }
  /^```$/ { file = "" }
  file { print > file }
' README.md

stet new "$work/app" tool empty
cd "$work/app"
stet add "$package" forms/dirty_fields
for example in "$work"/example*.stet; do
  cp "$example" src/main.stet
  sed -n 's|^ *Console.print(.*)  // ||p' "$example" > "$work/expected"
  stet run src/main.stet > "$work/printed"
  diff "$work/expected" "$work/printed"
done
