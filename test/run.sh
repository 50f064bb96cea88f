#!/bin/sh
# Tests the output and exit codes of the built program, $PROGRAM. It runs in an empty folder.
set -eu

# Runs the program, saves what it prints in the files out and err, and checks its exit code.
expect_exit() {
  expected_code=$1
  shift
  code=0
  "$PROGRAM" "$@" > out 2> err || code=$?
  if [ "$code" != "$expected_code" ]; then
    echo "$*: expected exit code $expected_code, but got $code: $(cat err)"
    exit 1
  fi
}

expect_line() {
  grep -qE -- "$2" "$1" || { echo "expected '$2' in $1, but got: $(cat "$1")"; exit 1; }
}

cat > overdrive.box <<'BOX'
input mainshaft
output annulus
shaft cone
carrier mainshaft carries pinion
sun cone 21 meshes pinion 27
ring annulus 75 meshes pinion 27
band overdrive holds cone
clutch direct joins cone annulus
BOX

expect_exit 0 chart overdrive.box
expect_line out '^overdrive +overdrive +drive +25/32 +0\.781$'

# Runs the program with its output going to a full disk.
expect_lost() {
  code=0
  "$PROGRAM" "$@" > /dev/full 2> err || code=$?
  test "$code" -eq 3 || { echo "$* > /dev/full: expected exit code 3, but got $code"; exit 1; }
  expect_line err 'output was lost'
}

# The commands come from the help, so that a new one is tried too.
commands=$("$PROGRAM" --help | sed -n 's/^  \([a-z][a-z-]*\) .*/\1/p')
test -n "$commands"

if [ -w /dev/full ]; then
  for request in --help -h help; do expect_lost "$request"; done
  for command in $commands; do
    expect_lost "$command" --help
    expect_lost "$command" -h
    expect_lost help "$command"
    case $command in
      diagnose) expect_lost diagnose overdrive.box --works direct ;;
      *) expect_lost "$command" overdrive.box ;;
    esac
  done
fi

expect_exit 2 chart missing
expect_line err 'no such file or folder'

expect_exit 0 --help
expect_line out usage
expect_line out '^  loads BOX '
