#!/bin/sh
# Output that can't be written is reported, with exit code 3.
set -eu

if [ ! -w /dev/full ]; then
  echo '/dev/full is needed to make a write fail' > "$SKIP_FILE"
  exit 0
fi

code=0
"$PROGRAM" generate --pages 10 > /dev/full 2> error || code=$?
test "$code" = 3
grep -q 'the output is incomplete' error
