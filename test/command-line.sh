#!/bin/sh
# Checks the built program's exit codes and streams.
set -eu
. "$(dirname "$0")/harness.inc"
. "$tests/libraries.inc"

begin "a library that's missing" 0 ""
expect_exit 2 pages missing
expect_text notes 'no such file or folder'

title=help
run --help
expect_text out usage

begin "lost output" 3 -fuse-ld=bfd
write_plain_example
load libold.so

# Usage: expect_lost CODE ARGUMENT... Its standard output is this function's.
expect_lost() {
  expected_code=$1 code=0
  shift
  "$PROGRAM" "$@" libold.so $chosen 2> notes || code=$?
  [ $code = "$expected_code" ] || fail "$* exited with $code: $(cat notes)"
}

# With those hints, `hints` would have nothing to print.
for arguments in "pages --hints hints" hints "plan --hints hints"; do
  expect_lost 3 $arguments > /dev/full
  expect_text notes 'the output is incomplete'
done

# Opening a pipe waits for a reader, so there's one until it's open.
mkfifo unread
exec 3<> unread 4> unread 3<&-
for command in pages plan; do
  expect_lost 141 $command --hints hints >&4
  expect_same /dev/null notes
done
