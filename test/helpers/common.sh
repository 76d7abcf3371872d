# What the shell scripts share. They keep a run's standard output in `printed`, and its standard
# error in `err`.

fail() { echo "$1"; cat printed err 2> /dev/null; exit 1; }
check() { [ "$1" = "$2" ] || fail "expected '$2', but got '$1'"; }

# Starts a run in the background as $pid, and returns when it has given a running estimate.
start_part_way() {
  : > err
  # A script's background job would otherwise ignore SIGINT.
  env --default-signal=INT "$PROGRAM" "$@" > printed 2> err &
  pid=$!
  for _ in $(seq 2000); do
    if grep -q '^So far' err; then return; fi
    sleep 0.01
  done
  kill -KILL "$pid"
  fail "no running estimate came in 20 s"
}

# These end that run, and put its exit code in $code.
wait_for_end() { code=0; wait "$pid" || code=$?; }
end_by() { kill "-$1" "$pid"; wait_for_end; }
