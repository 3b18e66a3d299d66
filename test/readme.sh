#!/bin/sh
# Runs each program in README.md from a new project, and compares what it prints with the text that
# the page shows below it.
set -eu

package=$PWD
project=$(mktemp -d)
trap 'rm -rf "$project"' EXIT
cd "$project"
stet new . tool empty > /dev/null
stet add "$package" local/coerce > /dev/null

awk '
  /^```stet$/ { file = "example" ++count ".program"; next }
  /^```text$/ { file = "example" count ".shown"; next }
  /^```$/ { file = "" }
  file { print > file }
' "$package/README.md"

for program in example*.program; do
  cp "$program" src/main.stet
  stet run src/main.stet > printed
  diff "${program%.program}.shown" printed
done
