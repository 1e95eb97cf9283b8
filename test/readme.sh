#!/bin/sh
# Does what README.md tells a user to, in a new project, and expects the output that it shows.
set -eu

package=$PWD
project=$(mktemp -d)
trap 'rm -rf "$project"' EXIT

# Prints README.md's block of code in this language.
block() {
  sed -n "/^\`\`\`$1\$/,/^\`\`\`\$/p" "$package/README.md" | sed '1d;$d'
}

cd "$project"
cp "$package/package.stet" .
block stet > main.stet
block text > expected.txt
test -s expected.txt

stet add "$package" local/timesets
stet run main.stet > printed.txt
diff expected.txt printed.txt

# Unlike a run, a release proves what the package's code relies on, in the user's project.
stet release main.stet
out/main > printed.txt
diff expected.txt printed.txt
