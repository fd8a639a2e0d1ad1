#!/bin/sh
# Tests the output and exit codes of the built program, $PROGRAM. It runs in an empty folder.
set -eu

# Runs a command, saves what it prints in the files out and err, and checks its exit code.
expect_exit() {
  expected_code=$1
  shift
  code=0
  "$@" > out 2> err || code=$?
  if [ "$code" != "$expected_code" ]; then
    echo "$*: expected exit code $expected_code, but got $code: $(cat err)"
    exit 1
  fi
}

expect_text() {
  grep -qF -- "$2" "$1" || { echo "expected '$2' in $1, but got: $(cat "$1")"; exit 1; }
}

mkdir books
echo '{"stamp_within_hours": 72, "taxes": {}}' > books/rules.json
cat > books/providers.json <<END
{"providers": [{"name": "alfa", "url": "$URL", "credits": 0, "settle_seconds": 1}]}
END

: > empty
expect_exit 0 "$PROGRAM" books empty
expect_text out 'line,issuer,folio'

echo 'nonsense' > month
expect_exit 1 "$PROGRAM" books month
expect_text err '0 stamped, 1 rejected'

expect_exit 2 "$PROGRAM" books missing
expect_text err 'no such file or folder'

# A mistyped folder mustn't start an empty journal, which would send everything again.
expect_exit 2 "$PROGRAM" boks month
expect_exit 2 "$PROGRAM" --record boks month
test ! -e boks

expect_exit 1 "$PROGRAM" --record books month
expect_text out 'line 1: must be JSON'
expect_exit 0 "$PROGRAM" --record books empty
expect_text out '0 recorded, 0 already known'
expect_exit 2 "$PROGRAM" --record books missing

expect_exit 0 "$PROGRAM" --help
expect_text out usage
