#!/bin/sh
# Tries the built program, $PROGRAM, on real files. It runs in an empty folder.
set -eu

# Usage: check EXIT_CODE OUTPUT ARGUMENTS...
check() {
  expected="$1 $2"
  shift 2
  code=0
  output=$("$PROGRAM" q "$@" 2> err) || code=$?
  if [ "$code $output" != "$expected" ]; then
    echo "$*: expected '$expected', but got '$code $output': $(cat err)"
    exit 1
  fi
}

check 3 '' take
check 0 '' init
check 2 '' put ann "$(printf 'caf\351')"
check 2 '' put ann -h
check 0 '{"id":1}' put ann hello
check 0 '{"receipt":"1.1.ann","key":"ann","id":1,"attempt":1,"body":"hello"}' take
check 1 '' take
check 0 '' ack 1.1.ann
[ "$(ls -A q | tr '\n' ' ')" = 'head journal-00000001 ' ]

# U+10FEE9 is valid, and is also what the runtime makes of a stray byte E9 in an argument.
odd=$(printf '\364\217\273\251')
receipt=2.1.%F4%8F%BB%A9
check 0 '{"id":2}' put "$odd" "a$odd"
check 0 "{\"receipt\":\"$receipt\",\"key\":\"$odd\",\"id\":2,\"attempt\":1,\"body\":\"a$odd\"}" take
check 0 '' fail "$receipt" --reason "$odd $(printf 'caf\351')"
"$PROGRAM" q blocked | grep -F "\"reason\":\"$odd caf$(printf '\357\277\275')\""
check 0 '{"retried":1}' retry "$odd"
check 0 '' replace "$odd" 2 "b$odd"
"$PROGRAM" q show "$odd" | grep -F "\"body\":\"b$odd\""
check 0 '' skip "$odd" 2
"$PROGRAM" q skipped --key "$odd" | grep -F "\"body\":\"b$odd\""
check 2 '' requeue "$odd" 2 --body "$(printf 'caf\351')"
check 2 '' requeue "$odd" 2 --body -h
check 0 '{"id":3}' requeue "$odd" 2 --body="-$odd"
"$PROGRAM" q show "$odd" | grep -F "\"body\":\"-$odd\""
