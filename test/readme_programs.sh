#!/bin/sh
# Runs README.md's two programs as it tells a newcomer to, unchanged and in a project of their own.
# Each has to print just what's shown below it.
set -e
package=$PWD
work=$(mktemp -d)
trap 'rm -rf "$work"' EXIT

# Prints the block in the language $2, from the section with the title $1.
block() {
  sed -n "/^## $1/,/^## /p" "$package/README.md" | sed -n "/^\`\`\`$2/,/^\`\`\`\$/p" | sed '1d;$d'
}

cd "$work"
stet new newcomer tool empty
cd newcomer
stet add "$package" seismic/readmerge
for title in 'Fetching some ranges' 'Schedules'; do
  block "$title" stet > example.stet
  stet run example.stet > printed
  block "$title" text | diff - printed
done
