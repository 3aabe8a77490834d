#!/bin/sh
# Each program in README.md has to print the text that follows it, in a project that adds the
# package as README.md says.
set -eu

package=$PWD
work=$(mktemp -d)
trap 'rm -rf "$work"' EXIT
cd "$work"

awk '
  /^```stet$/ { count += 1; file = "example" count ".stet"; next }
  /^```text$/ { file = "example" count ".txt"; next }
  /^```$/ { file = "" }
  file { print > file }
' "$package/README.md"

stet new project tool empty
cd project
stet add "$package" survey/rangefinder
for example in ../example*.stet; do
  cp "$example" src/main.stet
  stet run src/main.stet > printed.txt
  diff "${example%.stet}.txt" printed.txt
done
