#!/bin/sh
# Runs each of README.md's examples in a new project, as a user would. It has to print the text that
# README.md shows after it.
set -eu

package=$PWD
project=$(mktemp -d)
trap 'rm -rf "$project"' EXIT
cd "$project"
stet new . tool empty > /dev/null
stet add "$package" rescue/contour > /dev/null

mkdir examples
awk '
  /^```stet$/ { file = "examples/" ++count ".program"; next }
  /^```text$/ { file = "examples/" count ".output"; next }
  /^```/ { file = "" }
  file { print > file }
' "$package/README.md"

for program in examples/*.program; do
  cp "$program" src/main.stet
  stet run src/main.stet > printed
  diff "${program%.program}.output" printed
done
