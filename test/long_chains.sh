#!/bin/sh
# Runs far more plain code than code_bytes has room for.
set -eu

folder=$(mktemp -d)
trap 'rm -rf "$folder"' EXIT
stet build bench/long_chains.stet -o "$folder/long_chains"
for additions in 300 900; do "$folder/long_chains" $additions; done > "$folder/output"
diff - "$folder/output" <<'END'
50000 answers were right, and the last was 350
50000 answers were right, and the last was 950
END
