#!/bin/sh
# Does what README.md tells a user to, in a new project, and expects the output that it shows.
set -eu

package=$PWD
project=$(mktemp -d)
trap 'rm -rf "$project"' EXIT

# Prints one of README.md's blocks of code, given its language and its number among those.
block() {
  awk -v opening="\`\`\`$1" -v wanted="$2" '
    $0 == "```" { inside = 0 }
    inside { print }
    $0 == opening { inside = (++seen == wanted) }
  ' "$package/README.md"
}

cd "$project"
cp "$package/package.stet" .
stet add "$package" local/timesets

examples=$(grep -c '^```stet$' "$package/README.md")
for example in $(seq "$examples"); do
  block stet $example > main.stet
  block text $example > expected.txt
  test -s expected.txt

  stet run main.stet > printed.txt
  diff expected.txt printed.txt

  # Unlike a run, a release proves what the package's code relies on, in the user's project.
  stet release main.stet
  out/main > printed.txt
  diff expected.txt printed.txt
done
