#!/bin/sh
# Tests the output and exit codes of the built program, $PROGRAM. It runs in an empty folder.
set -eu

# Runs a command, saves what it prints in the files out and err, and checks its exit code.
expect_exit() {
  expected_code=$1
  shift
  code=0
  "$@" > out 2> err || code=$?
  if [ "$code" != "$expected_code" ]; then
    echo "$*: expected exit code $expected_code, but got $code: $(cat err)"
    exit 1
  fi
}

expect_text() {
  grep -qF -- "$2" "$1" || { echo "expected '$2' in $1, but got: $(cat "$1")"; exit 1; }
}

cat > star <<'END'
ring rim 5 radius 100
thread gold #e8b84a
  join rim[n] to rim[n + 2]
END
expect_exit 0 "$PROGRAM" star
expect_text out 'rim.0   rim.2   rim.4   rim.1   rim.3   rim.0'

expect_exit 2 "$PROGRAM" missing
expect_text err 'no such file or folder'

expect_exit 0 "$PROGRAM" --help
expect_text out usage

# No route to the design's file lets the preview replace it. The fake machine has no `< file`.
cp star kept
ln -s star soft
ln star hard
for design in star ./star soft hard - /dev/stdin; do
  for preview in star ./star soft hard; do
    expect_exit 2 "$PROGRAM" "$design" --svg "$preview" < star
    expect_text err 'the preview would replace the design'
    cmp "$preview" kept
  done

  # Any other file may be replaced, even a copy of the design.
  cp star other
  expect_exit 0 "$PROGRAM" "$design" --svg other < star
  expect_text other '<svg'
done

# Nor does any route let a sheet replace the design.
mkdir sheets
ln star sheets/sheet-2.svg
for design in star soft hard sheets/sheet-2.svg - /dev/stdin; do
  expect_exit 2 "$PROGRAM" "$design" --template sheets < star
  expect_text err 'would replace the design'
  cmp sheets/sheet-2.svg kept
  test ! -s out
  test "$(ls sheets)" = sheet-2.svg
done

# The program isn't allowed to follow a symbolic link out of the folder, even to the design.
ln -sf ../soft sheets/sheet-2.svg
for design in star soft hard - /dev/stdin; do
  expect_exit 3 "$PROGRAM" "$design" --template sheets < star
  expect_text err 'access is denied'
  cmp sheets/sheet-2.svg kept
  test ! -s out
  test "$(ls sheets)" = sheet-2.svg
done
expect_exit 2 "$PROGRAM" sheets/sheet-2.svg --template sheets
expect_text err 'access is denied'
cmp sheets/sheet-2.svg kept

# One that stays in the folder is recognized.
cp star sheets/star
ln -sf star sheets/sheet-2.svg
for design in sheets/star sheets/sheet-2.svg - /dev/stdin; do
  expect_exit 2 "$PROGRAM" "$design" --template sheets < sheets/star
  expect_text err 'would replace the design'
  cmp sheets/sheet-2.svg kept
done
rm -r sheets

# No sheet replaces the preview, even by a link that leads nowhere until the preview is saved.
mkdir sheets
ln -s sheets folder
ln -s sheets/sheet-1.svg to-sheet
ln -s from-sheet sheets/sheet-2.svg
for preview in folder/sheet-1.svg to-sheet sheets/from-sheet; do
  expect_exit 2 "$PROGRAM" star --template sheets --svg "$preview"
  expect_text err 'would replace the preview'
  test ! -s out
  rm -f sheets/sheet-1.svg
done
expect_text sheets/from-sheet '<title>gold'

# A sheet isn't saved through a link to some other file, in the folder or out of it.
expect_exit 3 "$PROGRAM" star --template sheets
mv sheets/from-sheet .
ln -sf ../from-sheet sheets/sheet-2.svg
expect_exit 3 "$PROGRAM" star --template sheets
expect_exit 3 "$PROGRAM" star --template sheets --svg from-sheet
expect_text from-sheet '<title>gold'

# The folder may be new, a link, or the one that the design is in.
rm sheets/sheet-2.svg
for folder in new/er folder .; do
  expect_exit 0 "$PROGRAM" soft --template "$folder"
  expect_text "$folder/sheet-2.svg" 'sheet 2 of 2'
done
