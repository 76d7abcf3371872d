#!/bin/sh
# Checks the priority, the running estimates, and the answer after a signal, a time limit or a change.
set -eu
helpers=$(dirname "$0")/helpers
. "$helpers/common.sh"

python3 "$helpers/deep_tree.py" top 3000

for signal in INT:130 TERM:143; do
  STET_CORES=3 start_part_way --within 0 top
  niceness=$(cut -d' ' -f19 "/proc/$pid/stat")
  workers=$(cut -d' ' -f19 "/proc/$pid"/task/*/stat | grep -cx 19) || true
  end_by "${signal%:*}"

  [ "$niceness" = "$(nice)" ] || fail "the thread that answers was at niceness $niceness"
  [ "$workers" = 3 ] || [ "$niceness" = 19 ] || fail "$workers of 3 workers were at niceness 19"
  [ "$code" = "${signal#*:}" ] || fail "$signal: it exited with $code"
  grep -q '^Interrupted after' printed || fail "$signal: there's no report"
  grep -q 'iB (.*settled  *top$' printed || fail "$signal: there's no estimate"
done

# A shell can't tell an end by a signal from an exit with that signal's code.
python3 - <<'END'
import os, signal, subprocess
run = subprocess.Popen([os.environ["PROGRAM"], "--within", "0", "top"], stdout=subprocess.PIPE, stderr=subprocess.PIPE)
run.stderr.readline()
run.terminate()
assert run.communicate()[0].startswith(b"Interrupted") and run.returncode == -signal.SIGTERM
END

code=0
"$PROGRAM" --quiet --time-limit 5ms top > printed 2> err || code=$?
[ "$code" = 4 ] && [ ! -s err ] || fail "out of time, it exited with $code"
grep -q '^Out of time' printed && grep -q '^The estimate is unsettled' printed || fail "wrong report"

# A folder that's moved away in the middle of a run is reported, and so is the gap that it leaves.
start_part_way --within 0 top
mv top/a/a/a moved
wait_for_end
[ "$code" = 1 ] || fail "with a vanished folder, it exited with $code"
grep -qx '  top/a/a/a: vanished' printed && grep -q 'counted, with gaps  *top$' printed || fail "no gap"
