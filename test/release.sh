#!/bin/sh
# Releases a new tool that imports the package. A program's release proves the package's claims
# again, for its own host and without proofs/, and can fail where this project's own proofs pass.
set -eu

package=$(pwd)
folder=$(mktemp -d)
trap 'rm -rf "$folder"' EXIT
cd "$folder"

# Makes a tool of the source on standard input, releases it, and runs it.
release_and_run() (
  stet new "$1" tool empty >&2 < /dev/null
  cd "$1"
  cat > src/main.stet
  stet add "$package" shop/layered >&2
  stet release >&2
  out/main
)

# Prints README.md's first block in this language.
first_block() {
  sed -n "/^\`\`\`$1\$/,\$p" "$package/README.md" | sed -e 1d -e '/^```/,$d'
}

first_block stet | release_and_run first_example > output
first_block text | diff - output
