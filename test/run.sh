#!/bin/sh
# Tests the output and exit codes of the built program, $PROGRAM. It runs in an empty folder.
set -eu

# Runs a command, saves what it prints in the files out and err, and checks its exit code.
expect_exit() {
  expected_code=$1
  shift
  code=0
  "$@" > out 2> err || code=$?
  if [ "$code" != "$expected_code" ]; then
    echo "$*: expected exit code $expected_code, but got $code: $(cat err)"
    exit 1
  fi
}

expect_text() {
  grep -qF -- "$2" "$1" || { echo "expected '$2' in $1, but got: $(cat "$1")"; exit 1; }
}

cat > star <<'END'
ring rim 5 radius 100
thread gold #e8b84a
  join rim[n] to rim[n + 2]
END
expect_exit 0 "$PROGRAM" star
expect_text out 'rim.0   rim.2   rim.4   rim.1   rim.3   rim.0'

expect_exit 2 "$PROGRAM" missing
expect_text err 'no such file or folder'

expect_exit 0 "$PROGRAM" --help
expect_text out usage

# No route to the design's file lets the preview replace it. The fake machine has no `< file`.
cp star kept
ln -s star soft
ln star hard
for design in star ./star soft hard - /dev/stdin; do
  for preview in star ./star soft hard; do
    expect_exit 2 "$PROGRAM" "$design" --svg "$preview" < star
    expect_text err 'the preview would replace the design'
    cmp "$preview" kept
  done

  # Any other file may be replaced, even a copy of the design.
  cp star other
  expect_exit 0 "$PROGRAM" "$design" --svg other < star
  expect_text other '<svg'
done
