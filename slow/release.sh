#!/bin/sh
# Releases a new program that imports the package, as README.md says to. That proves many of the
# package's claims again, and a lemma that passes the gate can fail there. It takes a few minutes.
set -eu

package=$(cd "$(dirname "$0")/.." && pwd)
work=$(mktemp -d)
trap 'rm -rf "$work"' EXIT

# Prints README.md's first block of a kind.
first_block() {
  awk -v fence="\`\`\`$1" '$0 == fence { on = 1; next } on && /^```/ { exit } on' "$package/README.md"
}

stet new "$work/caller" tool empty
cd "$work/caller"
stet add "$package" local/sidestep
first_block stet > src/main.stet
stet release --fresh -o "$work/out/example"
"$work/out/example" > "$work/printed"
first_block text | diff - "$work/printed"
echo "released, and printed what README.md shows"
