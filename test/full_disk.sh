#!/bin/sh
# Sends the example's summary to a full disk, and checks that the built program says so.
set -e

if [ ! -w /dev/full ]; then
  echo "there's no /dev/full to stand in for a full disk" > "$SKIP_FILE"
  exit 0
fi

status=0
"$PROGRAM" "$(dirname "$0")/../example" > /dev/full 2> complaint || status=$?

set -x
test "$status" = 3
grep -q '^dealcredit: output was lost' complaint
