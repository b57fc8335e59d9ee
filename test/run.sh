#!/bin/sh
# Checks the built program's exit codes and streams. It runs in an empty folder.
set -eu

expect_exit() {
  expected=$1
  shift
  code=0
  "$@" > out 2> err || code=$?
  [ "$code" = "$expected" ] || { echo "$*: exited with $code, not $expected: $(cat err)"; exit 1; }
}

printf 'protect service = up\nstep Stop\n  sets service = down\n' > stranded
printf '  undo Start\n    sets service = up\n' | cat stranded - > safe
printf '  sets servce = up\n' | cat stranded - > typo

expect_exit 0 "$PROGRAM" safe
grep -qF 'PASSED. Reversible steps: 1 of 1.' out
expect_exit 0 "$PROGRAM" - --step 1 < safe
grep -qF 'Rollback action 1: Start' out

expect_exit 1 "$PROGRAM" stranded
grep -qF 'UNANNOUNCED POINT OF NO RETURN' out

expect_exit 2 "$PROGRAM" typo
grep -qF 'typo:4: ' err
[ ! -s out ]
expect_exit 2 "$PROGRAM" .

# A report that was lost must not look like a pass.
[ ! -c /dev/full ] || expect_exit 2 sh -c '"$PROGRAM" safe > /dev/full'
