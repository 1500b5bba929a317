#!/bin/sh
# Has the built program, $PROGRAM, print each kind of thing that it can, and loses that in each way.
. "$(dirname "$0")/helpers.sh"

# Descriptor 4 is a pipe whose reader has gone.
mkfifo pipe
exec 3<> pipe 4> pipe 3<&-

failed=0
expect() {
  [ "$code $(cut -d: -f1,2 err)" = "$1" ] && return
  echo "$arguments, to $2: expected '$1', but got '$code $(cat err)'"
  failed=1
}

# The last tray is larger than any buffer.
bar=$(repeat x 63)
for arguments in --help 'T4 -h' 'T4 O4 --max-area 15' 'T4 O4 --time-limit 0s' 'T4 O4' "x$bar $bar"; do
  "$PROGRAM" $arguments > /dev/full 2> err
  code=$?
  expect '4 twotile: the output is incomplete' 'a full disk'

  "$PROGRAM" $arguments >&- 2> err
  code=$?
  expect '4 twotile: the output is incomplete' 'nowhere'

  "$PROGRAM" $arguments >&4 2> err
  code=$?
  expect '141 ' 'a closed pipe'
done

exit $failed
