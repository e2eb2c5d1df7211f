#!/bin/sh
# Checks the built program's exit codes and streams.
set -eu
. "$(dirname "$0")/harness.inc"

begin "a library that's missing" 0 ""
expect_exit 2 pages missing
expect_text notes 'no such file or folder'

title=help
run --help
expect_text out usage
