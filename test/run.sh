#!/bin/sh
# Tests the output and exit codes of the built program, $PROGRAM. It runs in an empty folder.
set -eu

# Runs a command, saves what it prints in the files out and err, and checks its exit code.
expect_exit() {
  expected_code=$1
  shift
  code=0
  "$@" > out 2> err || code=$?
  if [ "$code" != "$expected_code" ]; then
    echo "$*: expected exit code $expected_code, but got $code: $(cat err)"
    exit 1
  fi
}

expect_text() {
  grep -qF -- "$2" "$1" || { echo "expected '$2' in $1, but got: $(cat "$1")"; exit 1; }
}

cat > card.carton <<'END'
panel front { width: 40, height: 30 }
flap lid { width: 40, height: 10 }
crease front.top to lid.bottom
END
expect_exit 0 "$PROGRAM" card.carton
expect_text out 'width="50mm" height="50mm"'
mv out printed.svg
expect_exit 0 "$PROGRAM" card.carton -o card.svg
cmp printed.svg card.svg

sed 's/lid { width: 40/lid { width: 41/' card.carton > wrong.carton
expect_exit 1 "$PROGRAM" wrong.carton -o wrong.svg
expect_text err 'wrong.carton:1:1: note: front.top is 40 mm'
expect_text err 'wrong.carton:2:1: note: lid.bottom is 41 mm'
test ! -e wrong.svg

expect_exit 2 "$PROGRAM" missing
expect_text err 'no such file or folder'

expect_exit 0 "$PROGRAM" --help
expect_text out usage
