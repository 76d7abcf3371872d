#!/bin/sh
# Checks --save on a real disk.
set -eu
helpers=$(dirname "$0")/helpers
. "$helpers/common.sh"

survey() { code=0; "$PROGRAM" --plain "$@" > printed 2> err || code=$?; }
whole_tree() { awk 'NR == 3 { print $2, $3, $4, $5 }' "$1"; }
saved_alone() { cmp printed out/r.txt; check "$(ls -A out)" r.txt; }

mkdir -p t/a t/b out
head -c 3000 /dev/zero > t/a/f
head -c 5000 /dev/zero > t/b/g

# Colleagues can read a new report, as far as the umask lets them.
umask 022
survey --save out/r.txt t
check "$code $(whole_tree printed) $(stat -c %a out/r.txt)" "0 8000 2 exact t 644"
saved_alone

head -c 100000 /dev/zero | tr '\0' x > out/r.txt
chmod 640 out/r.txt
survey --save out/r.txt t
check "$code $(stat -c %a out/r.txt)" "0 640"
saved_alone

rm out/r.txt
code=0
"$PROGRAM" --plain --save out/r.txt t > /dev/full 2> err || code=$?
check "$code" 3
grep -q '^treesize: the report was lost: .*standard output' err
saved_alone

# A report with no figures is saved too. It's a new file, so the old one's other names keep theirs.
echo old > out/r.txt
ln out/r.txt out/other
survey -t 0s --save out/r.txt t
check "$code $(awk 'NR == 3' printed | xargs)" "4 unknown unknown unknown unsettled t"
check "$(cat out/other)" old
rm out/other
saved_alone

# Whatever can't take the report is refused, and nothing is created or changed.
contents() { find out t -mindepth 1 -printf '%p %y %m %i %s %T@\n' | sort; }
refused() {
  before=$(contents)
  survey --save "$1" t
  check "$code $(cat printed err)" "2 treesize: $1: the report can't be saved there: $2"
  check "$(contents)" "$before"
}

ln -s r.txt out/link
ln -s nothing out/dangling
mkfifo out/pipe
refused out "it's a folder"
refused nowhere/r.txt "no such file or folder"
refused out/link "it's a symbolic link"
refused out/dangling "it's a symbolic link"
refused out/new/ "the path or the operation is invalid"
for file in out/pipe /dev/null; do refused $file "it isn't a regular file"; done
ln -s ../t/a out/way-in
for file in t/r.txt "$PWD/t/a/f" out/way-in/r.txt; do
  refused "$file" "it's inside the tree, which a survey never changes"
done
rm out/link out/dangling out/pipe out/way-in

# A fault in the top isn't blamed on FILE.
survey --save out/r.txt missing
check "$code $(cat printed err)" "2 treesize: missing: no such file or folder"

# The saving thread has room beside the most workers, and with few files open.
rm out/r.txt
STET_CORES=256 "$PROGRAM" --save out/r.txt t > printed
saved_alone
(ulimit -n 20 && "$PROGRAM" --plain --save out/r.txt t > printed)
saved_alone

# A long report is saved even while nobody reads it from standard output.
mkdir wide
(cd wide && seq 5000 | xargs mkdir)
rm out/r.txt
"$PROGRAM" -q -w 0 -n 5000 --save out/r.txt wide | {
  timeout 20 sh -c 'until [ -e out/r.txt ]; do sleep 0.01; done'
  cat > printed
}
saved_alone

# The rest of the runs are disturbed part way through.
python3 "$helpers/deep_tree.py" top 3000

# Starts a run that will save its report over an old one, and returns when it's part way through.
start_saving() {
  mkdir -p saved
  echo old > saved/r.txt
  start_part_way --within 0 --save saved/r.txt top
}
saved() { ls -A saved; cat saved/r.txt; }

start_saving
[ "$(saved | xargs)" = "r.txt old" ] || fail "it touched the old report during the run"
end_by KILL
[ "$(saved | xargs)" = "r.txt old" ] || fail "the old report didn't survive a kill"

start_saving
end_by TERM
[ "$code" = 143 ] && grep -q '^Interrupted' printed || fail "with --save, it exited with $code"
[ "$(saved)" = "$(echo r.txt; cat printed)" ] || fail "the interrupted report wasn't saved"

code=0
"$PROGRAM" --within 0 --time-limit 20ms --save saved/r.txt top > printed 2> err || code=$?
[ "$code" = 4 ] && grep -q '^Out of time' printed || fail "with --save, it exited with $code"
cmp printed saved/r.txt

start_saving
rm -r saved
end_by TERM
[ "$code" = 3 ] && grep -q '^Interrupted' printed || fail "with its folder gone, it exited with $code"
grep -qx "treesize: saved/r.txt: the report wasn't saved: no such file or folder" err || fail "no word"

# FILE's folder is swapped for a link into the tree, whose top may have been renamed too.
for tree in top renamed; do
  start_saving
  [ "$tree" = top ] || mv top "$tree"
  rm -r saved
  ln -s "$tree/b" saved
  modified=$(stat -c %y "$tree/b")
  end_by TERM
  [ "$code" = 3 ] && grep -q '^Interrupted' printed || fail "with FILE in $tree, it exited with $code"
  grep -q "^treesize: saved/r.txt: the report wasn't saved: it's inside the tree" err || fail "no word"
  [ "$(ls -A "$tree/b")$(stat -c %y "$tree/b")" = "$modified" ] || fail "it wrote in $tree"
  rm saved
done
mv renamed top

# A link to anywhere else is followed, even if that name begins with the top's.
start_saving
mv saved top2
ln -s top2 saved
end_by TERM
[ "$code" = 143 ] || fail "with FILE outside the tree, it exited with $code"
cmp printed top2/r.txt
