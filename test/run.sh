#!/bin/sh
# Tests the output and exit codes of the built program, $PROGRAM. It runs in an empty folder.
set -eu

# Runs a command, saves what it prints in the files out and err, and checks its exit code.
expect_exit() {
  expected_code=$1
  shift
  code=0
  "$@" > out 2> err || code=$?
  if [ "$code" != "$expected_code" ]; then
    echo "$*: expected exit code $expected_code, but got $code: $(cat err)"
    exit 1
  fi
}

expect_text() {
  grep -qF -- "$2" "$1" || { echo "expected '$2' in $1, but got: $(cat "$1")"; exit 1; }
}

printf 'element,monoisotopic,average\nC,12,12.011\nH,1.007825,1.008\n' > table
echo 'Compound 1 = C10H16; m/z 136.1249 [M]+ (calcd for C10H15, 136.1274)' > paper
echo 'Compound 1 = C10H16; m/z 136.1249 [M]+ (calcd for C10H16, 136.1247)' > expected
expect_exit 1 "$PROGRAM" paper --masses table --check
expect_exit 0 "$PROGRAM" -m table paper
diff expected paper

expect_exit 2 "$PROGRAM" missing -m table
expect_text err 'no such file or folder'

expect_exit 0 "$PROGRAM" --help
expect_text out usage
