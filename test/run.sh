#!/bin/sh
# Tests the output and exit codes of the built program, $PROGRAM.
set -e
set -u

work=$(mktemp -d)
trap 'rm -rf "$work"' EXIT
cd "$work"

# Runs a command, saves what it prints in the files out and err, and checks its exit code.
expect_exit() {
  expected_code=$1
  shift
  code=0
  "$@" > out 2> err || code=$?
  if [ "$code" != "$expected_code" ]; then
    echo "$*: expected exit code $expected_code, but got $code: $(cat err)"
    exit 1
  fi
}

expect_text() {
  grep -qF -- "$2" "$1" || { echo "expected '$2' in $1, but got: $(cat "$1")"; exit 1; }
}

cat > coats.ink <<'END'
ink white opaque
region base white
region highlight white splittable
overlap highlight over base
END
cat > expected <<'END'
1. screen white: base
2. flash
3. extra screen white: highlight
2 screens, 1 flash
END
expect_exit 0 "$PROGRAM" coats.ink
diff expected out

sed 's/ splittable//' coats.ink > refused.ink
expect_exit 1 "$PROGRAM" < refused.ink
expect_text err 'white over white: highlight prints over base'
diff /dev/null out

if [ -w /dev/full ]; then
  expect_exit 3 sh -c '"$PROGRAM" coats.ink > /dev/full'
  expect_text err 'the plan is incomplete'
fi

expect_exit 2 "$PROGRAM" missing
expect_text err 'no such file or folder'

expect_exit 0 "$PROGRAM" --help
expect_text out usage
