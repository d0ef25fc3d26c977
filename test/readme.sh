#!/bin/sh
# Runs each program in README.md from a project of its own, as a user would, and compares what it
# prints with the block of text that follows it.
set -eu

package=$PWD
work=$(mktemp -d)
trap 'rm -rf "$work"' EXIT

awk -v work="$work" '
  /^```stet$/ { count += 1; file = work "/example" count ".stet"; next }
  /^```text$/ { file = work "/example" count ".txt"; next }
  /^```$/ { file = ""; next }
  file != "" { print > file }
' README.md

cd "$work"
mkdir -p user/src
cp "$package/package.stet" user/
cd user
echo 'fn main() {}' > src/main.stet
stet add "$package" river/echogauge > /dev/null

for example in ../example*.stet; do
  cp "$example" src/main.stet
  stet run src/main.stet > ../printed.txt
  diff "${example%.stet}.txt" ../printed.txt
done
