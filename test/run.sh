#!/bin/sh
# Tests the output and exit codes of the built program, $PROGRAM. It runs in an empty folder.
set -e
set -u

# Runs a command, saves what it prints in the files out and err, and checks its exit code.
expect_exit() {
  expected_code=$1
  shift
  code=0
  "$@" > out 2> err || code=$?
  if [ "$code" != "$expected_code" ]; then
    echo "$*: expected exit code $expected_code, but got $code: $(cat err)"
    exit 1
  fi
}

expect_text() {
  grep -qF -- "$2" "$1" || { echo "expected '$2' in $1, but got: $(cat "$1")"; exit 1; }
}

cat > z.rig <<'RIG'
anchor tree at 10 m
load litter 100 kg at 0 m
grip prusik at 2 m
hauler crew at 12 m
pulley P1 90% on tree
pulley P2 90% on prusik
rope main: litter, prusik, P1, P2, crew
RIG
expect_exit 0 "$PROGRAM" z.rig
expect_text out '2.71:1'
expect_text out 'P2 (on prusik) meets P1 (on tree) at 10 m.'
expect_text out 'does not certify any rig as safe'

sed 's/litter, prusik,/litter,/' z.rig > ungripped.rig
expect_exit 1 "$PROGRAM" ungripped.rig
expect_text err 'it would collapse'
test ! -s out

expect_exit 2 "$PROGRAM" missing
expect_text err 'no such file or folder'

expect_exit 3 sh -c '"$PROGRAM" z.rig > /dev/full'
expect_text err 'the handout is incomplete'

expect_exit 2 "$PROGRAM" --exactly z.rig
test ! -s out

expect_exit 0 "$PROGRAM" --help
expect_text out usage
