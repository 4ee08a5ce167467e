# Helpers for the scripts in this folder. It has no #! line, so it isn't run as a test itself.

# A script may change these.
time_limit=0  # In seconds, where 0 is no limit.
report_file=out

# Runs the built program, $PROGRAM, and checks its exit code. What it prints is saved in the files
# out and err.
expect_exit() {
  expected_code=$1
  shift
  code=0
  : > out
  timeout "$time_limit" "$PROGRAM" "$@" > "$report_file" 2> err || code=$?
  [ "$code" != 124 ] || { echo "$*: took over $time_limit s"; exit 1; }
  if [ "$code" != "$expected_code" ]; then
    echo "$*: expected exit code $expected_code, but got $code: $(cat out err)"
    exit 1
  fi
}

expect_text() {
  grep -qF -- "$2" "$1" || { echo "expected '$2' in $1, but got: $(cat "$1")"; exit 1; }
}
