#!/bin/sh
# Tries each command of the built program, $PROGRAM, on a real file.
set -eu

expect() {
  expected=$1
  shift
  actual=$("$PROGRAM" "$@")
  [ "$actual" = "$expected" ] || { echo "$*: expected '$expected', but got '$actual'"; exit 1; }
}

mkdir data
expect '' create data/log
expect '' put data/log 20 'pulse 71'
expect '' put data/log -10 'pulse 64'
expect '' put data/log 30 ''
expect 'pulse 71' get data/log 20
expect '-10 pulse 64' scan data/log --limit 1
expect '' delete data/log 20
expect 'page 1 (leaf, 2/12 full) -10 30' pages data/log
"$PROGRAM" check data/log | grep -qx 'records: 2'

# A value is bytes, and needn't be UTF-8.
odd=$(printf 'a\377b')
expect '' put data/log 40 "$odd"
expect "$odd" get data/log 40

expect '' move data/log 40 -40
expect "$odd" get data/log -40
expect '' move data/log -40 40

# This feeder pauses inside its first line, and is killed partway through "delete 400".
status=0
sh -c 'printf "put 50 pul"; sleep 0.1; printf "se 74\ndelete 40"; kill -9 $$' |
  "$PROGRAM" batch data/log > acknowledged 2> errors || status=$?
[ "$status" = 2 ]
[ "$(cat acknowledged)" = 'ok 1' ]
grep -q 'line 2: .*unfinished' errors
expect 'pulse 74' get data/log 50
expect "$odd" get data/log 40
