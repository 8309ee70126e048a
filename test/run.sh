#!/bin/sh
# Tries the built program, $PROGRAM. It runs in an empty folder.
set -eu

cat > case.json <<'END'
{"rules": {"roles": {"solicitor": "counsel"}},
 "people": [{"id": "lee", "name": "Lee", "roles": [{"role": "solicitor", "from": "2020-01-01"}]}],
 "messages": [{"id": "m1", "date": "2025-03-01", "from": "lee", "body": "Do not sign.",
               "tags": [{"purpose": "legal_advice"}]}]}
END

"$PROGRAM" screen case.json > proposals
grep -qF '"id":"m1","action":"withhold"' proposals

code=0
"$PROGRAM" screen missing.json 2> errors || code=$?
test "$code" = 2
grep -qF 'no such file or folder' errors
