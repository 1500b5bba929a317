#!/bin/sh
# Runs the built program, $PROGRAM, on a puzzle maker's survey of pairs. This is the load that it's
# tuned on. Each line has the smallest area, and then the arguments. The areas came from the search
# as it was before it was tuned, which made no use of symmetry and tried every area in turn.
set -e

while read -r area arguments; do
  code=0
  "$PROGRAM" $arguments > out 2> err || code=$?
  read -r answer < out
  case "$area $code $answer" in
    "none 1 No tray of area "* | "$area 0 Found a tray of area $area,"*) ;;
    *) echo "$arguments: expected $area, but got: $answer"; exit 1 ;;
  esac
done <<END
50 F5 I5 --flip
50 F5 I5
10 F5 L5 --flip
20 F5 L5
10 F5 N5 --flip
10 F5 N5
10 F5 P5 --flip
20 F5 P5
10 F5 T5 --flip
10 F5 T5
20 F5 U5 --flip
20 F5 U5
20 F5 V5 --flip
20 F5 V5
10 F5 W5 --flip
10 F5 W5
10 F5 X5 --flip
10 F5 X5
10 F5 Y5 --flip
10 F5 Y5
10 F5 Z5 --flip
10 F5 Z5
10 I5 L5 --flip
10 I5 L5
10 I5 N5 --flip
10 I5 N5
10 I5 P5 --flip
10 I5 P5
20 I5 T5 --flip
20 I5 T5
60 I5 U5 --flip
60 I5 U5
20 I5 V5 --flip
20 I5 V5
50 I5 W5 --flip
50 I5 W5
none I5 X5 --flip --max-area 175
none I5 X5 --max-area 160
10 I5 Y5 --flip
10 I5 Y5
none I5 Z5 --flip --max-area 75
none I5 Z5 --max-area 105
20 L5 N5 --flip
20 L5 N5
10 L5 P5 --flip
10 L5 P5
10 L5 T5 --flip
10 L5 T5
10 L5 U5 --flip
10 L5 U5
10 L5 V5 --flip
10 L5 V5
10 L5 W5 --flip
10 L5 W5
none L5 X5 --flip --max-area 105
none L5 X5
10 L5 Y5 --flip
10 L5 Y5
10 L5 Z5 --flip
10 L5 Z5
10 N5 P5 --flip
10 N5 P5
10 N5 T5 --flip
10 N5 T5
10 N5 U5 --flip
10 N5 U5
10 N5 V5 --flip
10 N5 V5
10 N5 W5 --flip
10 N5 W5
80 N5 X5 --flip
none N5 X5 --max-area 160
10 N5 Y5 --flip
10 N5 Y5
10 N5 Z5 --flip
10 N5 Z5
10 P5 T5 --flip
10 P5 T5
10 P5 U5 --flip
10 P5 U5
10 P5 V5 --flip
10 P5 V5
10 P5 W5 --flip
10 P5 W5
20 P5 X5 --flip
20 P5 X5
10 P5 Y5 --flip
10 P5 Y5
10 P5 Z5 --flip
20 P5 Z5
20 T5 U5 --flip
20 T5 U5
10 T5 V5 --flip
10 T5 V5
70 T5 W5 --flip
70 T5 W5
20 T5 X5 --flip
20 T5 X5
10 T5 Y5 --flip
10 T5 Y5
10 T5 Z5 --flip
10 T5 Z5
10 U5 V5 --flip
10 U5 V5
10 U5 W5 --flip
10 U5 W5
none U5 X5 --flip
none U5 X5
10 U5 Y5 --flip
10 U5 Y5
20 U5 Z5 --flip
20 U5 Z5
30 V5 W5 --flip
30 V5 W5
none V5 X5 --flip
none V5 X5
10 V5 Y5 --flip
10 V5 Y5
20 V5 Z5 --flip
20 V5 Z5
none W5 X5 --flip --max-area 140
none W5 X5 --max-area 140
10 W5 Y5 --flip
10 W5 Y5
20 W5 Z5 --flip
50 W5 Z5
10 X5 Y5 --flip
10 X5 Y5
none X5 Z5 --flip --max-area 175
none X5 Z5 --max-area 160
10 Y5 Z5 --flip
10 Y5 Z5
none I5 Z5 --flip --window 11x11
none L5 X5 --flip --window 14x14
none xx/x./xx/x. x./x./xx/.x/.x --flip --max-area 72
none xx./xxx/.x. x../xxx/x../x.. --flip --max-area 72
70 xx./xxx xxxxx/...x./...x. --flip --max-area 72
35 .x./.x./xxx/xx. xx/xx/.x --flip --max-area 72
20 x./xx/xx xx/.x/.x --flip --max-area 72
14 .xxx/xxx./..x. xx../.xxx/.xx. --flip --max-area 72
24 ..x/.xx/xxx xx./.xx/.xx --flip --max-area 72
28 xxxx/.xx./.x.. xx./.xx --flip --max-area 72
35 xx/xx/.x .xx/xxx/.xx --flip --max-area 72
20 xx./.xx/..x .xx/xx. --flip --max-area 72
12 xxx./.xxx x../xxx/x.x --flip --max-area 72
8 xxxx x./xx/x. --flip --max-area 72
30 .xx/xx./x.. ..x/..x/xxx --flip --max-area 72
20 xxx/..x/..x xxx/..x --flip --max-area 72
30 xxxx/x... ..x/.xx/xx./.x. --flip --max-area 72
48 .xx/xx./.x./.x. .x./xxx --flip --max-area 72
14 .xx/xxx/xx. ..xx/xxx./.xx. --flip --max-area 72
48 x../xx./xxx .x./.x./xx./.xx --flip --max-area 72
28 xxx/.x. .xx./xxxx/..x. --flip --max-area 72
20 xx/.x/.x xx/xx/.x --flip --max-area 72
12 ..x/xxx/.xx xx./xxx/.x. --flip --max-area 72
none x../xx./xxx .x./xx./.xx/.x. --flip --max-area 72
12 .x./xxx/.xx .xx./xxxx --flip --max-area 72
60 xx/.x/.x/.x xxx/.x./xx. --flip --max-area 72
20 .xx/xx. ..x/xxx/x.. --flip --max-area 72
none .x./xxx/.xx xx/xx/xx/x. --flip --max-area 72
20 xx/xx/x. xxx/.x. --flip --max-area 72
none ..x/xxx/..x/..x xx../.xx./.xxx --flip --max-area 72
8 .x/xx/.x x../xxx --flip --max-area 72
20 x../xxx .x./xxx/x.. --flip --max-area 72
12 ..xx/xxxx xxx/xxx --flip --max-area 72
none xx./.x./.x./.xx xx/xx --flip --max-area 72
56 ..x/x.x/xxx/.x. xxx/.x. --flip --max-area 72
5 .xx/xxx xx./xxx --flip --max-area 72
56 xxx/xxx/.x. xx/xx --flip --max-area 72
none .x./xx./.xx/.x./.x. x../x../xx./xxx --flip --max-area 72
8 xxx/.x. xx./.xx --flip --max-area 72
12 .x./.x./.xx/xx. xx/.x/.x/.x/.x --flip --max-area 72
40 .xx/xx./.x. xx/xx --flip --max-area 72
30 xxxxx/...x. xxx/.xx --flip --max-area 72
60 xxx./..xx/..x. .xx/.x./xx. --flip --max-area 72
24 x./xx/x. xxx./.xxx --flip --max-area 72
none x./x./xx/xx .xx/xx./xx./.x. --flip --max-area 72
12 .xx/xx. ..x/..x/xxx/x.. --flip --max-area 72
14 .x./xxx/.xx/..x .x./.xx/xx./x../x.. --flip --max-area 72
30 x./x./x./x./xx x./xx/xx --flip --max-area 72
20 ..x/xxx .x/.x/xx/.x --flip --max-area 72
12 xx./xxx/x.. xx/xx/x./x. --flip --max-area 72
28 .x./xxx/..x/.xx .xx/xx. --flip --max-area 72
20 x./xx/x. .x/.x/.x/xx --flip --max-area 72
35 .x./xxx/xx./x.. xxx/xx. --flip --max-area 72
28 x../x../xxx/xx. ..x.x/xxxxx --flip --max-area 72
70 ....x/xxxxx/..x.. xxxxx --flip --max-area 72
30 xxxx/.x.. xx../.xxx/..x. --flip --max-area 72
42 xxxx/.xxx .x./.x./.xx/xx. --flip --max-area 72
42 ..x/xxx/.xx ..x/xxx/xxx --flip --max-area 72
48 .x./xxx/xx. xxxx --flip --max-area 72
70 .x/xx/xx x./x./xx/.x/xx --flip --max-area 72
42 .xx/xxx/.x. .xx/xxx/xx. --flip --max-area 72
56 xx/xx xx../xxxx/x... --flip --max-area 72
5 xxx/.xx x./xx/xx --flip --max-area 72
16 xx/xx .xx/xx. --flip --max-area 72
42 xx./xx./xxx xxx/.xx/..x --flip --max-area 72
30 xxx/.x./.x. xx../xxxx --flip --max-area 72
none xx../xxxx/...x xxx/xx./x.. --flip --max-area 72
30 xxx/.xx/..x xxx/xx. --flip --max-area 72
60 xx./.xx/.x. xxxx/.xx. --flip --max-area 72
35 .x./.xx/xx. x.../xxxx/.x.x --flip --max-area 72
56 .x/xx/.x x.xx/xxxx --flip --max-area 72
42 xx./xx./.xx xx./xxx/.xx --flip --max-area 72
35 x./xx/.x/.x .xx/xx./xx./x.. --flip --max-area 72
35 .x./xxx/x.. .x./xx./xxx/.x. --flip --max-area 72
12 xxx/xx./x.. .xxx/xxx. --flip --max-area 72
28 .x/.x/xx ..x/xxx/xxx --flip --max-area 72
28 .xx/xxx/.xx xxx/.x. --flip --max-area 72
48 .x./xxx .x/.x/xx/.x/.x --flip --max-area 72
20 x../xxx/x.. .x/xx/.x --flip --max-area 72
24 xx/x./x. .x/xx/xx/x. --flip --max-area 72
60 x../x../xxx xx./.xx/.xx --flip --max-area 72
20 xxx/..x x.../xxxx --flip --max-area 72
35 .xx/xx./xxx .x/xx/xx --flip --max-area 72
none xxxx .x./xx./.xx/.x. --flip --max-area 72
42 xx./xxx/..x ..x./xxxx/.xx. --flip --max-area 72
4 ..x/xxx xxx/x.. --flip --max-area 72
40 xx/xx ..x./xxxx --flip --max-area 72
5 xx/xx/x. xxx/xx. --flip --max-area 72
none .x./xxx/xx./.x. xxx/x.x --flip --max-area 72
30 x./xx/xx xx./xxx/.x. --flip --max-area 72
42 x../xxx/xxx xxx/xxx --flip --max-area 72
35 ..x./xxxx .xx./xxxx/..x. --flip --max-area 72
none .xx/xxx/xx. .x./xxx --flip --max-area 72
24 .xx/xxx/.x. .x./xxx --flip --max-area 72
56 x../x../xx./.xx/.x. xxx/.x. --flip --max-area 72
42 .xxx/.xx./xx.. x./xx/xx/x. --flip --max-area 72
35 xx/xx/.x .x../.x.x/xxxx --flip --max-area 72
20 xxxx/..x. xx./.xx --flip --max-area 72
20 .x../xxxx x../xxx --flip --max-area 72
12 x./xx/.x/.x/.x x./xx/.x --flip --max-area 72
56 .x/xx/x. .x./.x./xxx/..x/..x --flip --max-area 72
none xx./xxx/.x./.x. .x/xx/x./xx/.x --flip --max-area 72
END
