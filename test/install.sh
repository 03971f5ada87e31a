#!/bin/sh
# Adds the package to an empty project, as a user would, and runs the README's examples there.
# The package's own proofs can pass while `stet add` still warns of a guard or a loop.
set -eu

package=$PWD
project=$(mktemp -d)
trap 'rm -rf "$project"' EXIT
cd "$project"

# Prints the README's code block in this language that has this number, counting from 1.
block() {
  awk -v fence="\`\`\`$1" -v wanted="$2" '
    $0 == "```" { inside = 0 }
    inside { print }
    $0 == fence && ++seen == wanted { inside = 1 }
  ' "$package/README.md"
}

stet new . tool empty
stet add "$package" layout/gridtracks > added.txt 2>&1 || { cat added.txt; exit 1; }
if grep -E 'unproved|may not terminate' added.txt; then exit 1; fi

for example in $(seq "$(grep -c '^```stet$' "$package/README.md")"); do
  block stet "$example" > src/main.stet
  block text "$example" > expected.txt
  stet run src/main.stet > printed.txt
  diff expected.txt printed.txt
done
