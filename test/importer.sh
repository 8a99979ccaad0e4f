#!/bin/sh
# Proves README.md's example of relying on a proof, in a new program that adds the package as a user
# would. That program doesn't get proofs/found/, so it can fail where the package's own proof passes.
#
# To try another command or type of value: test/importer.sh COMMAND TYPE VALUE OTHER_VALUE
set -eu
command=${1:-prove} type=${2:-Int} first=${3:-1} second=${4:-2}

package=$PWD
folder=$(mktemp -d)
trap 'rm -rf "$folder"' EXIT

stet new "$folder/importer" tool empty > /dev/null
cd "$folder/importer"
stet add "$package" local/reconfig > /dev/null

sed -n '/^### Relying on a proof/,/^```$/p' "$package/README.md" \
  | sed -e '1,/^```stet$/d' -e '$d' -e "s/^type Value = Int\$/type Value = $type/" \
    -e "s/both(1)/both($first)/g" -e "s/both(2)/both($second)/g" > src/main.stet

grep -q 'claim if succeeds { schema.allows(result) }' src/main.stet
grep -qxF "type Value = $type" src/main.stet
stet "$command"
test "$(stet run)" = true
