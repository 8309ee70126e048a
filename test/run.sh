#!/bin/sh
# Tries the built program, $PROGRAM, on the sample case. It runs in an empty folder.
set -eu

sample="$(dirname "$0")/../examples/lease.json"

"$PROGRAM" screen "$sample" > proposals
cut -d '"' -f 4,8 proposals | tr '"' ' ' > actions
diff - actions <<'END'
m1 produce
m2 withhold
m2-a produce
m3 redact
m4 review
m5 review
END

"$PROGRAM" log "$sample" > log
test "$(cut -d , -f 1 log | paste -sd ' ')" = 'document m2 m3'

"$PROGRAM" produce - < "$sample" > production
grep -qF '"body":"Leave the budget as it is.\n> [REDACTED]"' production

code=0
"$PROGRAM" screen missing.json 2> errors || code=$?
test "$code" = 2
grep -qF 'no such file or folder' errors

# A log or a production that's cut short mustn't look complete.
if [ -w /dev/full ]; then
  for command in screen log produce; do
    code=0
    "$PROGRAM" "$command" "$sample" > /dev/full 2> errors || code=$?
    test "$code" = 3
    grep -qF 'the output is incomplete' errors
  done
fi
