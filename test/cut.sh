#!/bin/sh
# Has the built program, $PROGRAM, write sheets to a real disk.
set -e
. "$(dirname "$0")/helpers.sh"

# This is the largest tray, with 64 and 63 pieces, at the largest scale.
expect_area 4032 "$(repeat x 64)" "$(repeat x 63)" --solid --cut large.svg --square 100
grep -q ' width="6604mm"' large.svg
[ "$(grep -c '<path' large.svg)" = $((2 + 63 + 64)) ]

# A write that fails partway leaves the earlier sheet, and nothing else.
mkdir sheets
echo earlier > sheets/tray.svg
code=0
(ulimit -f 1; exec "$PROGRAM" O1 xxxxx/xxxxx/xxxxx --cut sheets/tray.svg) > /dev/null 2> err || code=$?
[ "$code" = 4 ]
grep -q 'sheets/tray.svg' err
[ "$(cat sheets/tray.svg)" = earlier ]
[ "$(ls -A sheets)" = tray.svg ]

# Losing the answer doesn't lose the sheet. Descriptor 4 is a pipe whose reader has gone.
"$PROGRAM" T4 O4 --cut expected.svg > out
mkfifo pipe
exec 3<> pipe 4> pipe 3<&-
code=0
"$PROGRAM" T4 O4 --cut piped.svg >&4 || code=$?
[ "$code" = 141 ]
cmp piped.svg expected.svg

code=0
"$PROGRAM" T4 O4 --cut closed.svg >&- 2> err || code=$?
[ "$code" = 4 ]
cmp closed.svg expected.svg
