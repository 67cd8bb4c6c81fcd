#!/bin/sh
# Tests the output and exit codes of the built program, $PROGRAM. It runs in an empty folder.
set -eu

# Runs a command, saves what it prints in the files out and err, and checks its exit code.
expect_exit() {
  expected_code=$1
  shift
  code=0
  "$@" > out 2> err || code=$?
  if [ "$code" != "$expected_code" ]; then
    echo "$*: expected exit code $expected_code, but got $code: $(cat err)"
    exit 1
  fi
}

expect_text() {
  grep -qF -- "$2" "$1" || { echo "expected '$2' in $1, but got: $(cat "$1")"; exit 1; }
}

cat > route <<'END'
battery: 0..100 = 50
var at: {上海, 苏州} = 上海
action drive { 99%: use 50, at = 苏州; 1%: use 51, at = 苏州 }
arrived when at == 苏州
claim "可靠": stranded <= 1%
END
expect_exit 0 "$PROGRAM" route
expect_text out 'PASS: 可靠'

sed 's/<= 1%/< 1%/' route > strict
expect_exit 1 "$PROGRAM" - < strict
expect_text out 'FAIL: 可靠'

sed 's/99%/98%/' route > short
expect_exit 2 "$PROGRAM" short
expect_text err 'short:3:8: in `drive`, the probabilities add up to 99/100'

expect_exit 2 "$PROGRAM" missing
expect_text err 'no such file or folder'

expect_exit 0 "$PROGRAM" --help
expect_text out usage
