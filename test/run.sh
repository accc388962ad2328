#!/bin/sh
# Tests the output and exit codes of the built program, $PROGRAM. It runs in an empty folder.
set -eu

# Runs a command, saves what it prints in the files out and err, and checks its exit code.
expect_exit() {
  expected_code=$1
  shift
  code=0
  "$@" > out 2> err || code=$?
  if [ "$code" != "$expected_code" ]; then
    echo "$*: expected exit code $expected_code, but got $code: $(cat err)"
    exit 1
  fi
}

expect_text() {
  grep -qF -- "$2" "$1" || { echo "expected '$2' in $1, but got: $(cat "$1")"; exit 1; }
}

cat > estate.json <<'END'
{
  "classes": [{"name": "wages"}],
  "boats": [{"name": "A", "price": 1500, "costs": 100}],
  "claims": [{"id": "w1", "creditor": "Ann", "class": "wages", "amount": 2000, "boats": ["A"]}]
}
END
expect_exit 0 "$PROGRAM" estate.json
expect_text out 'Ann  1,400.00'

expect_exit 0 "$PROGRAM" --json < estate.json
expect_text out '"unpaid": 600.00'

echo '{}' > empty.json
expect_exit 1 "$PROGRAM" empty.json
expect_text err classes

expect_exit 2 "$PROGRAM" missing
expect_text err 'no such file or folder'

# A report that was cut short mustn't pass for a whole one.
if [ -w /dev/full ]; then
  expect_exit 3 sh -c '"$PROGRAM" estate.json > /dev/full'
  expect_text err 'the output is incomplete'
fi

expect_exit 0 "$PROGRAM" --help
expect_text out usage
