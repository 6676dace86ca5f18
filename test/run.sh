#!/bin/sh
# Tests the output and exit codes of the built program, $PROGRAM. It runs in an empty folder.
set -eu

expect_exit() {
  expected_code=$1
  shift
  code=0
  "$@" > out 2> err || code=$?
  if [ "$code" != "$expected_code" ]; then
    echo "$*: expected exit code $expected_code, but got $code: $(cat err)"
    exit 1
  fi
}

expect_exit 3 "$PROGRAM" fw list
expect_exit 0 "$PROGRAM" fw init
expect_exit 0 "$PROGRAM" fw <<END
insert block
insert allow from 10.0.0.0/8 port 22 before new1  # ssh
publish
delete r2; publish
list at v1
END
diff - out <<END
published v1, inserting r1 to r2
published v2
v1: 2 rules
1 r2 allow from 10.0.0.0/8 to any port 22
2 r1 block from any to any port any
END

expect_exit 1 "$PROGRAM" fw 'edit r2 block; publish'
expect_exit 2 "$PROGRAM" fw list at noon

# An answer that couldn't be written isn't taken for an empty one.
if [ -w /dev/full ]; then expect_exit 3 sh -c '"$PROGRAM" fw list > /dev/full'; fi

expect_exit 0 "$PROGRAM" --help
grep -q usage out
grep -q 'restore WHEN' out
