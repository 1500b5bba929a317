# What the scripts share. Each check leaves what the built program, $PROGRAM, printed in `out`.

# Prints the first argument as many times as the second says.
repeat() { printf "%$2s" '' | sed "s| |$1|g"; }

# Takes an exit code, a pattern for the answer's first line, and then the program's arguments.
expect_answer() {
  expected_code=$1 answer=$2 code=0
  shift 2
  "$PROGRAM" "$@" > out 2> err || code=$?
  [ "$code" = "$expected_code" ] && head -1 out | grep -q "^$answer" && return
  echo "$*: exited with $code: $(head -2 out) $(tail -1 err)"
  exit 1
}

# Takes the tray's area, and then the program's arguments.
expect_area() {
  area=$1
  shift
  expect_answer 0 "Found a tray of area $area," "$@"
}
