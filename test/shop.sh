#!/bin/sh
# Runs the shop's load in an optimized build, which has the vector code that tests run a lane at a
# time. The checksum covers every result, every error's message and the cache's size.
set -eu

folder=$(mktemp -d)
trap 'rm -rf "$folder"' EXIT
stet build bench/shop.stet -o "$folder/shop"
"$folder/shop" 60000 > "$folder/output"
diff - "$folder/output" <<'END'
1194330 calls made 2591983 sends, and read 47180540 fields
602 requests failed, and the checksum is 1022907279438897102
END
