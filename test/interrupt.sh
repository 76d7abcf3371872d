#!/bin/sh
# Checks the priority, the running estimates, and the answer after a signal, a time limit or a change.
set -eu

# This is quick to make, but takes many seconds to count, since its paths are so long.
python3 - <<'END'
import os
os.mkdir("top")
os.chdir("top")
for level in range(3000):
    length = 1 if level < 3 else 250
    for letter in "abcdefgh":
        os.mkdir(letter * length)
    os.chdir("a" * length)
END

fail() { echo "$1"; cat out err; exit 1; }

# Waits up to 20 seconds for a command to succeed.
await() {
  for _ in $(seq 2000); do
    if "$@"; then return; fi
    sleep 0.01
  done
  kill -KILL "$pid"
  fail "timed out waiting for: $*"
}

for signal in INT:130 TERM:143; do
  : > err
  # A script's background job would otherwise ignore SIGINT.
  env --default-signal=INT STET_CORES=3 "$PROGRAM" --within 0 top > out 2> err &
  pid=$!
  await grep -q '^So far' err
  niceness=$(cut -d' ' -f19 "/proc/$pid/stat")
  workers=$(cut -d' ' -f19 "/proc/$pid"/task/*/stat | grep -cx 19) || true
  kill "-${signal%:*}" "$pid"
  code=0
  wait "$pid" || code=$?

  [ "$niceness" = "$(nice)" ] || fail "the thread that answers was at niceness $niceness"
  [ "$workers" = 3 ] || [ "$niceness" = 19 ] || fail "$workers of 3 workers were at niceness 19"
  [ "$code" = "${signal#*:}" ] || fail "$signal: it exited with $code"
  grep -q '^Interrupted after' out || fail "$signal: there's no report"
  grep -q 'iB (.*settled  *top$' out || fail "$signal: there's no estimate"
done

# A shell can't tell an end by a signal from an exit with that signal's code.
python3 - <<'END'
import os, signal, subprocess
run = subprocess.Popen([os.environ["PROGRAM"], "--within", "0", "top"], stdout=subprocess.PIPE, stderr=subprocess.PIPE)
run.stderr.readline()
run.terminate()
assert run.communicate()[0].startswith(b"Interrupted") and run.returncode == -signal.SIGTERM
END

code=0
"$PROGRAM" --quiet --time-limit 5ms top > out 2> err || code=$?
[ "$code" = 4 ] && [ ! -s err ] || fail "out of time, it exited with $code"
grep -q '^Out of time' out && grep -q '^The estimate is unsettled' out || fail "wrong report"

# Starts a run that will save its report over an old one, and returns when it's part way through.
start_saving() {
  : > err
  mkdir -p saved
  echo old > saved/r.txt
  "$PROGRAM" --within 0 --save saved/r.txt top > out 2> err &
  pid=$!
  await grep -q '^So far' err
}
end_by() { kill "-$1" "$pid"; code=0; wait "$pid" || code=$?; }
saved() { ls -A saved; cat saved/r.txt; }

start_saving
[ "$(saved | xargs)" = "r.txt old" ] || fail "it touched the old report during the run"
end_by KILL
[ "$(saved | xargs)" = "r.txt old" ] || fail "the old report didn't survive a kill"

start_saving
end_by TERM
[ "$code" = 143 ] && grep -q '^Interrupted' out || fail "with --save, it exited with $code"
[ "$(saved)" = "$(echo r.txt; cat out)" ] || fail "the interrupted report wasn't saved"

code=0
"$PROGRAM" --within 0 --time-limit 20ms --save saved/r.txt top > out 2> err || code=$?
[ "$code" = 4 ] && grep -q '^Out of time' out || fail "with --save, it exited with $code"
cmp out saved/r.txt

start_saving
rm -r saved
end_by TERM
[ "$code" = 3 ] && grep -q '^Interrupted' out || fail "with its folder gone, it exited with $code"
grep -qx "treesize: saved/r.txt: the report wasn't saved: no such file or folder" err || fail "no word"

# FILE's folder is swapped for a link into the tree, whose top may have been renamed too.
for tree in top renamed; do
  start_saving
  [ "$tree" = top ] || mv top "$tree"
  rm -r saved
  ln -s "$tree/b" saved
  modified=$(stat -c %y "$tree/b")
  end_by TERM
  [ "$code" = 3 ] && grep -q '^Interrupted' out || fail "with FILE in $tree, it exited with $code"
  grep -q "^treesize: saved/r.txt: the report wasn't saved: it's inside the tree" err || fail "no word"
  [ "$(ls -A "$tree/b")$(stat -c %y "$tree/b")" = "$modified" ] || fail "it wrote in $tree"
  rm saved
done
mv renamed top

# A link to anywhere else is followed, even if that name begins with the top's.
start_saving
mv saved top2
ln -s top2 saved
end_by TERM
[ "$code" = 143 ] || fail "with FILE outside the tree, it exited with $code"
cmp out top2/r.txt

# A folder that's moved away in the middle of a run is reported, and so is the gap that it leaves.
: > err
"$PROGRAM" --within 0 top > out 2> err &
pid=$!
await grep -q '^So far' err
mv top/a/a/a moved
code=0
wait "$pid" || code=$?
[ "$code" = 1 ] || fail "with a vanished folder, it exited with $code"
grep -qx '  top/a/a/a: vanished' out && grep -q 'counted, with gaps  *top$' out || fail "no gap"
