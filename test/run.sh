#!/bin/sh
# Tests the output and exit codes of the built program, $PROGRAM. It runs in an empty folder.
set -eu

# Runs a command, saves what it prints in the files out and err, and checks its exit code.
expect_exit() {
  expected_code=$1
  shift
  code=0
  "$@" > out 2> err || code=$?
  if [ "$code" != "$expected_code" ]; then
    echo "$*: expected exit code $expected_code, but got $code: $(cat err)"
    exit 1
  fi
}

expect_text() {
  grep -qF -- "$2" "$1" || { echo "expected '$2' in $1, but got: $(cat "$1")"; exit 1; }
}

echo '{"id":"a","size":100,"read":true,"labels":["Work","Tax"]}' > in
expect_exit 0 "$PROGRAM" in --budget 1kB
expect_text out '1 message'

cat in | expect_exit 0 "$PROGRAM" - --budget 1kB -o manifest
expect_text manifest '"home":"Work","copies":[],"keywords":["Tax"]'

cp manifest earlier
false | expect_exit 1 "$PROGRAM" - --budget 1kB -o manifest
expect_text err 'no messages'
cmp earlier manifest

expect_exit 2 "$PROGRAM" - --budget 1kB -o in < in
expect_text err 'would overwrite the export'
expect_text in '"labels"'

# The export survives, by whatever route it arrives.
cp in original
ln in hard_link
ln -s in soft_link
for route in \
  '"$PROGRAM" hard_link "$@"' \
  '"$PROGRAM" soft_link "$@"' \
  '"$PROGRAM" /dev/stdin "$@" < in' \
  '"$PROGRAM" - "$@" <> in' \
  'cat in | "$PROGRAM" - "$@"' \
  'cat in | "$PROGRAM" /dev/stdin "$@"' \
  'sed s/Tax/Home/ in | "$PROGRAM" - "$@"' \
  ': > in; (sleep 0.2; cat original) | tee in | "$PROGRAM" - "$@"'
do
  expect_exit 2 sh -c "$route" sh --budget 1kB -o in
  expect_text err 'would overwrite'
  cmp original in
done

expect_exit 2 "$PROGRAM" in --budget 1kB -o /dev/zero
expect_text err 'pipe or a device'

expect_exit 2 "$PROGRAM" missing --budget 1kB
expect_text err 'no such file or folder'

expect_exit 0 "$PROGRAM" --help
expect_text out usage
expect_text out '--complete LABEL'
