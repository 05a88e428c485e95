#!/bin/sh
# Makes 750,001 calls under layers' mixins, with the classes added before the mixins and then after.
# It also takes those mixins off, and takes one off 199,999 classes.
set -eu

folder=$(mktemp -d)
trap 'rm -rf "$folder"' EXIT
stet build bench/mixins.stet -o "$folder/mixins"
"$folder/mixins" > "$folder/output"
diff - "$folder/output" <<'END'
750000 answers were right, and under every layer the last class gave -42550
with only the first mixin left on, it gave 2599
750000 answers were right, and under every layer the last class gave -42550
with only the first mixin left on, it gave 2599
1 of 200000 classes kept a shared mixin
END
