# What the size-*.sh scripts share. Each checks a runbook far longer than a person would write. This
# file is only read by them: it has no `#!` line, so `stet test` doesn't run it.
set -eu

# Writes long.runbook by an awk program, and sets `steps` to $STEPS, or else to the first argument.
write_long() {
  steps=${STEPS:-$1}
  awk -v steps="$steps" "BEGIN { $2 }" > long.runbook
}

# Runs the program on long.runbook with any further arguments, and expects the exit code 1. A report
# can be hundreds of megabytes, so `out` only gets the lines that match the first argument.
check_long() {
  pattern=$1
  shift
  start=$(date +%s)
  {
    # It takes a second or two. The limit is on processor time, which a busy machine doesn't use up.
    ulimit -t 20
    code=0
    "$PROGRAM" long.runbook "$@" || code=$?
    echo "$code" > code
  } | grep -E "$pattern" > out || true
  echo "$steps steps took $(($(date +%s) - start)) s"
  expect_equal "the exit code" "$(cat code)" 1
}

expect_equal() {
  [ "$2" = "$3" ] || { echo "$1 is '$2', not '$3'"; exit 1; }
}
