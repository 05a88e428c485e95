#!/bin/sh
# Releases README.md's first example as a new tool. Run it from the project's top. The gate runs
# test/release.sh, which reaches more of the claims, and the two together take over a minute.
set -eu

package=$(pwd)
folder=$(mktemp -d)
trap 'rm -rf "$folder"' EXIT
cd "$folder"
stet new app tool empty
cd app
stet add "$package" shop/layered

# Prints README.md's first block in this language.
first_block() {
  sed -n "/^\`\`\`$1\$/,\$p" "$package/README.md" | sed -e 1d -e '/^```/,$d'
}

first_block stet > src/main.stet
stet release
out/main > "$folder/output"
first_block text | diff - "$folder/output"
