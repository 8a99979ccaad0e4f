#!/bin/sh
# Proves and releases README.md's example of relying on a proof, with each type of value that it
# promises. Run this from the package's top, after any change to its code or its proofs.
set -eu

for command in prove release; do
  test/importer.sh $command Int 1 2
  test/importer.sh $command Text '"old"' '"new"'
  test/importer.sh $command 'number(Int) | word(Text)' ':number(1)' ':word("new")'
done
