#!/bin/sh
# The example in README.md runs as it's shown, in a program that has added the map as it says to.
set -e
package=$PWD
app=$(mktemp -d)
trap 'rm -rf "$app"' EXIT
cd "$app"

# Prints the README's fenced block of one kind.
block() { sed -n "/^\`\`\`$1\$/,/^\`\`\`\$/p" "$package/README.md" | grep -v '^```'; }

stet new . tool empty
stet add "$package" scope/fingermap
block stet > src/main.stet
stet run src/main.stet > printed
block text | diff - printed
