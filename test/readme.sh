#!/bin/sh
# Runs each example in README.md as a new user would, in a program that has added this package. A
# text block after an example is what it has to print, and one with none has to print nothing.
set -eu
package=$PWD
work=$(mktemp -d)
trap 'rm -rf "$work"' EXIT
cd "$work"

awk '
  /^```stet$/ { file = ++count ".stet"; printf "" > (count ".expected"); next }
  /^```text$/ { file = count ".expected"; next }
  /^```$/ { file = ""; next }
  file != "" { print > file }
' "$package/README.md"

stet new program tool empty > /dev/null
cd program
stet add "$package" you/parkheap > /dev/null
for example in ../*.stet; do
  cp "$example" src/main.stet
  stet run > printed
  diff "${example%.stet}.expected" printed
done
