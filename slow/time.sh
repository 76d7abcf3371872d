#!/bin/sh
# Times the default survey and a full count of the tree that backup_tree.py makes, and checks the
# count against du and find. It takes about a minute, and 5 GiB of disk while it runs.
# Set PROGRAM to the built program.
set -eu

scratch=$(mktemp -d)
trap 'rm -rf "$scratch"' EXIT
top=$scratch/backup
python3 "$(dirname "$0")/backup_tree.py" "$top"
expected="$(du -s -B1 "$top" | cut -f1) $(find "$top" ! -type d -printf . | wc -c) exact"

for within in 10 10 10 0 0 0; do
  env time -f "--within $within: %e s, %M KiB" "$PROGRAM" -q --plain -w $within "$top" > "$scratch/out"
done

[ "$(awk 'NR == 3 { print $1, $3, $4 }' "$scratch/out")" = "$expected" ]
