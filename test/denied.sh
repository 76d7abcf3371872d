#!/bin/sh
# Checks that folders which a real disk won't let it read are reported, and never pass for empty.
set -eu
helpers=$(dirname "$0")/helpers
. "$helpers/common.sh"

limited() { sh "$helpers/limited.sh" "$@"; }

trap 'chmod -R u+rwx .' EXIT
mkdir probe
chmod 0 probe
if ! limited true || limited ls probe > /dev/null 2>&1; then
  echo "folders can't be denied to this user here" > "$SKIP_FILE"
  exit 0
fi

survey() { code=0; limited "$PROGRAM" --quiet --plain "$@" > printed 2> err || code=$?; }
row() { awk -v name="$1" '$NF == name { $NF = ""; print }' printed | sed 's/ $//'; }
denied() { for path; do echo "treesize: $path: can't be read (access is denied)"; done | sort; }

# A folder may be closed altogether, or just to listing, or just to looking up the names it lists.
mkdir -p top/open top/closed top/mixed/unlisted/inner top/mixed/unsearched/inner
for folder in open closed mixed mixed/unlisted mixed/unsearched; do
  printf 12345 > "top/$folder/file"
done
chmod 0 top/closed
chmod 100 top/mixed/unlisted
chmod 400 top/mixed/unsearched

survey top
check "$code" 1
check "$(sort err)" "$(denied top/closed top/mixed/unlisted top/mixed/unsearched/file top/mixed/unsearched/inner)"
check "$(sed -n 's/^  top/treesize: top/p' printed | sort)" "$(sort err)"
check "$(row top | cut -d' ' -f4-)" "at least 10 at least 2 counted, with gaps"
check "$(row top/mixed | cut -d' ' -f4-)" "at least 5 at least 1 counted, with gaps"
check "$(row top/open)" "$(du -s -B1 top/open | cut -f1) 5 1 exact"
check "$(row top/closed)" ""

survey top/closed
check "$code $(cat printed err)" "2 treesize: top/closed: access is denied"

# A saved report names the gaps too. It isn't saved where this user may not write.
mkdir saved
survey --save saved/r.txt top
check "$code $(cat saved/r.txt)" "1 $(cat printed)"
echo old > saved/r.txt
refused() {
  survey --save "$1" top
  # The runtime may first explain a denial in a line of its own.
  check "$code $(cat printed; tail -1 err)" "2 treesize: $1: the report can't be saved there: access is denied"
  check "$(ls -A saved) $(cat saved/r.txt)" "r.txt old"
}

chmod 555 saved
refused saved/r.txt
refused saved/new.txt
chmod 755 saved
chmod 444 saved/r.txt
refused saved/r.txt

# This one is big enough to be swept, so descents and sweeps both meet its closed folders.
python3 - <<'END'
import itertools, os
with open("closed", "w") as closed:
    for number, names in enumerate(itertools.product("abcdefgh", repeat=4)):
        path = "big/" + "/".join(names)
        os.makedirs(path)
        open(path + "/file", "w").close()
        if number % 16 == 5:
            os.chmod(path, 0)
            print(path, file=closed)
END

for cores in 1 4; do
  export STET_CORES=$cores
  survey --within 0 --seed "$cores" big
  check "$code" 1
  check "$(sort err)" "$(denied $(cat closed))"
  check "$(row big | cut -d' ' -f7-)" "at least 3840 counted, with gaps"
  grep -q '^The figures leave out 256 gaps' printed
done
