#!/bin/sh
# Runs each of README.md's examples that shows its output, in a new program that adds the package as
# a user would, and checks that it prints just that.
set -eu

package=$PWD
folder=$(mktemp -d)
trap 'rm -rf "$folder"' EXIT

stet new "$folder/example" tool empty > /dev/null
cd "$folder/example"
stet add "$package" local/reconfig > /dev/null

# This writes the first example to ../1.stet and its output to ../1.text, and so on.
awk '
  /^```stet$/ { count++ }
  /^```(stet|text)$/ { file = "../" count "." substr($0, 4); next }
  /^```$/ { file = "" }
  file { print > file }
' "$package/README.md"

for output in ../*.text; do
  cp "${output%.text}.stet" src/main.stet
  stet run > ../printed
  diff "$output" ../printed
done
