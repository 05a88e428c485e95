#!/bin/sh
# With the defaults, clients that share a long price table don't slow each other down.
set -eu

folder=$(mktemp -d)
trap 'rm -rf "$folder"' EXIT
stet build bench/prices.stet -o "$folder/prices"
for clients in 16 20 300; do "$folder/prices" 2000 $clients; done > "$folder/output"
diff - "$folder/output" <<'END'
1000000 answers were right, and the last client's last row is 6982
1000000 answers were right, and the last client's last row is 6978
1000000 answers were right, and the last client's last row is 6698
END
