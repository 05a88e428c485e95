#!/bin/sh
# The default limits are too high to reach in an unoptimized test.
# Each call runs packed, with the default code_bytes, and then plain.
set -eu

folder=$(mktemp -d)
trap 'rm -rf "$folder"' EXIT
stet build bench/runaways.stet -o "$folder/runaways"

# Each gets ten seconds of the processor's time, which other scripts can't use up.
for code_bytes in "" 0; do
  for kind in loop doubling appending next; do
    (ulimit -t 10; "$folder/runaways" $kind $code_bytes)
  done
done > "$folder/output"
cat > "$folder/once" <<'END'
around Doc.total in acme: the call takes more than max_steps (100000000) steps
100
around Doc.total in acme: the call joins more than max_text_bytes (1000000000) bytes of text
100
around Doc.total in acme: the call joins more than max_text_bytes (1000000000) bytes of text
100
around Doc.total in L1: the call takes more than max_steps (100000000) steps
100
END
cat "$folder/once" "$folder/once" | diff - "$folder/output"
