#!/bin/sh
# Adds the package to an empty project, as a user would, and runs the README's example there.
# The package's own proofs can pass while `stet add` still warns of a guard or a loop.
set -eu

package=$PWD
project=$(mktemp -d)
trap 'rm -rf "$project"' EXIT
cd "$project"

# Prints the README's code block in this language.
block() { sed -n "/^\`\`\`$1\$/,/^\`\`\`\$/p" "$package/README.md" | sed '1d;$d'; }

stet new . tool empty
stet add "$package" layout/gridtracks > added.txt 2>&1 || { cat added.txt; exit 1; }
if grep -E 'unproved|may not terminate' added.txt; then exit 1; fi

block stet > src/main.stet
block text > expected.txt
stet run src/main.stet > printed.txt
diff expected.txt printed.txt
