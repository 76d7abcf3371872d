#!/bin/sh
# Compares the built program with du and find, on a real tree that has every awkward thing in it.
set -eu
helpers=$(dirname "$0")/helpers
. "$helpers/common.sh"

mkdir -p top/a/b top/wide top/empty outside
head -c 100000 /dev/zero > top/a/file
ln top/a/file top/a/b/second-name
ln top/a/file top/third-name
truncate -s 1T top/a/sparse
head -c 500000 /dev/zero > outside/big
ln -s ../outside top/link
ln -s . top/loop
mkfifo top/pipe
mkdir "top/$(printf 'bad\377\nname')"
echo text > "top/$(printf 'bad\377\nname')/file"
(cd top/wide && seq 1000 | xargs touch && seq -f d%g 600 | xargs mkdir)
mkdir -p "top/$(printf 'deep/%.0s' $(seq 3000))"  # far longer than a path may be

whole_tree() { awk 'NR == 3 { print $1, $2, $3, $4 }' printed; }

allocated=$(du -s -B1 top | cut -f1)
apparent=$(find top ! -type d -printf '%i %s\n' | sort -u | awk '{ n += $2 } END { printf "%.0f", n }')
files=$(find top ! -type d -printf . | wc -c)
"$PROGRAM" --plain --within 0 top > printed
check "$(whole_tree)" "$allocated $apparent $files exact"
grep -qF 'top/bad\xff\x0aname' printed

# It needs only a few open files, however deep the tree is.
mkdir -p "forks/$(printf 'a/%.0s' $(seq 600))"
find forks -type d -printf '%p/b\n%p/c\n' > names
xargs mkdir < names
(ulimit -n 20 && "$PROGRAM" --plain --within 0 forks > printed)
check "$(whole_tree)" "$(du -s -B1 forks | cut -f1) 0 0 exact"
rm -r top/deep forks

# A seed gives the same report on any number of cores.
STET_CORES=1 "$PROGRAM" --seed 7 top | sed 's/after [0-9]*s//' > one
STET_CORES=5 "$PROGRAM" --seed 7 top | sed 's/after [0-9]*s//' > printed
cmp one printed

# So does one that settles its branches, which it does without reading everything.
python3 - <<'END'
import os
for user in range(200):
    for box in range(20 + user):
        os.makedirs(f"mail/{user}/{box % 6}/{box}")
        with open(f"mail/{user}/{box % 6}/{box}/file", "w") as file:
            file.write("x" * (100 + box % 7))
END
STET_CORES=1 "$PROGRAM" --seed 7 -d 2 --settle-branches mail | sed 's/after [0-9]*s//' > one
STET_CORES=5 "$PROGRAM" --seed 7 -d 2 --settle-branches mail | sed 's/after [0-9]*s//' > printed
cmp one printed
check "$(grep -cE ' (exact|settled) +mail/' printed)" 70
check "$(grep -cE '^Done| settled +mail$' printed) $(grep -c '^No descent' printed)" "2 0"
rm -r mail

# On several cores, it gets the same for a small backup tree and for each of its homes.
python3 "$(dirname "$0")/../slow/backup_tree.py" backup 60000
STET_CORES=4 "$PROGRAM" --plain --within 0 backup > printed
check "$(whole_tree | cut -d' ' -f1,3-)" "$(du -s -B1 backup | cut -f1) $(find backup -type f | wc -l) exact"
STET_CORES=4 "$PROGRAM" --plain --within 0 --branches 200 backup/home > printed
check "$(awk '$5 ~ /user/ { print $1, $5 }' printed | sort)" "$(du -s -B1 backup/home/* | tr '\t' ' ' | sort)"

# At depth 3, each row is what a full count of its folder alone gives, whatever the cache.
rows() { "$PROGRAM" --quiet --plain --within 0 "$@" | awk '$4 == "exact" { print $1, $2, $3, $5 }'; }
rows -d 3 -n 3 backup > printed
check "$(wc -l < printed)" 27
check "$(rows -d 3 -n 3 --cache 1 backup)" "$(cat printed)"
check "$(for folder in $(cut -d' ' -f4 printed); do rows -n 0 "$folder"; done)" "$(cat printed)"
rm -r backup

# A name outside the tree takes its share with it.
mkdir half
ln outside/big half/big
"$PROGRAM" --plain half > printed
space=$(($(du -s -B1 half | cut -f1) - $(du -B1 half/big | cut -f1) / 2))
check "$(whole_tree)" "$space 250000 1 exact"

# Each branch gets the share of the names that are in it.
mkdir -p t/a t/b
head -c 6000 /dev/zero > outside/shared
ln outside/shared t/a/f
ln outside/shared t/b/g
head -c 500 /dev/zero > t/b/k
"$PROGRAM" --plain t > printed
check "$(awk '$4 == "exact" { print $2, $3, $5 }' printed | xargs)" "4500 3 t 2500 2 t/b 2000 1 t/a"
grep -qx 'Files read that have more than one name: 2\.' printed

code=0
"$PROGRAM" top/link 2> printed || code=$?
check "$code $(cat printed)" "2 treesize: top/link: it's a symbolic link, so name the folder that it leads to"

# /dev/pts is another file system nearly everywhere.
if [ -d /dev/pts ] && [ "$(stat -c %d /dev/pts)" != "$(stat -c %d /dev)" ]; then
  "$PROGRAM" /dev 2>&1 > /dev/null | grep -q '^treesize: /dev/pts: another file system'
fi
