#!/bin/sh
# Tests the answers and exit codes of the built program, $PROGRAM. It runs in an empty folder.
set -eu

expect_answer() {
  expected=$1
  shift
  answer=$("$PROGRAM" "$@")
  [ "$answer" = "$expected" ] || { echo "$*: expected '$expected', but got '$answer'"; exit 1; }
}

expect_exit() {
  expected=$1
  shift
  code=0
  "$PROGRAM" "$@" > out 2> err || code=$?
  [ "$code" = "$expected" ] || { echo "$*: expected exit code $expected, but got $code"; exit 1; }
}

expect_exit 0 shop create
expect_answer added shop put 1 1999 2027-01-05
expect_answer added shop put 2 4500 2027-02-14
expect_answer 1 shop count 1000 5000 2027-01-01 2027-01-31
expect_answer 'orders=2 sum=6499' shop total 1000 5000 2027-01-01 2027-12-31
expect_answer 'orders=2; 2 4500 2027-02-14' shop list 1000 5000 2027-01-01 2027-12-31 1 50
expect_answer removed shop remove 1
expect_answer 0 shop count 1000 5000 2027-01-01 2027-01-31
expect_answer removed=1 shop purge -5000 5000 2027-01-01 2027-12-31
expect_answer missing shop get 2

mkdir copy
ln shop/pages shop/journal copy
expect_exit 1 shop put 3 100 2027-01-05
grep -q 'hard link' err
expect_answer missing copy get 3
rm -r copy
expect_answer added shop put 3 100 2027-01-05

expect_exit 1 nowhere check
expect_exit 2 shop count 1 2
printf x | dd of=shop/pages bs=1 seek=5000 conv=notrunc 2> /dev/null
expect_exit 3 shop check
