#!/bin/sh
# Tests the output and exit codes of the built program, $PROGRAM. It runs in an empty folder.
set -eu

# Runs a command, saves what it prints in the files out and err, and checks its exit code.
expect_exit() {
  expected_code=$1
  shift
  code=0
  "$@" > out 2> err || code=$?
  if [ "$code" != "$expected_code" ]; then
    echo "$*: expected exit code $expected_code, but got $code: $(cat err)"
    exit 1
  fi
}

expect_text() {
  grep -qF -- "$2" "$1" || { echo "expected '$2' in $1, but got: $(cat "$1")"; exit 1; }
}

printf 'floor 0 0 600 0\nstart 20 162\nland 100\n' > plain.scene
expect_exit 0 "$PROGRAM" plain.scene pictures
expect_text pictures/animation.svg '<animate'
expect_text out 'Bouncing ball'

expect_exit 2 "$PROGRAM" missing pictures
expect_text err 'no such file or folder'

expect_exit 0 "$PROGRAM" --help
expect_text out usage

expect_kept() {
  [ "$(ls -A kept)" = animation.svg ] && [ "$(cat kept/animation.svg)" = old ] ||
    { echo "a failed run changed the folder"; exit 1; }
}

# A run whose summary is lost has failed, so it leaves the folder as it was.
mkdir kept
echo old > kept/animation.svg
expect_exit 101 sh -c '"$0" plain.scene kept > /dev/full' "$PROGRAM"
expect_text err 'standard output'
expect_kept

# A link or a pipe in a picture's place isn't replaced, and then nor is the other picture.
for make in 'ln -s animation.svg' 'ln -s missing' mkfifo; do
  $make kept/sheet.svg
  expect_exit 3 "$PROGRAM" plain.scene kept
  expect_text err sheet.svg
  rm kept/sheet.svg
  expect_kept
done

# A picture keeps its permissions.
chmod 600 kept/animation.svg
expect_exit 0 "$PROGRAM" plain.scene kept
expect_exit 0 ls -l kept/animation.svg
expect_text out '-rw-------'
