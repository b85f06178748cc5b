#!/bin/sh
# Runs the tests of src/live.js. Set NODE if your Node.js, 20 or later, isn't called nodejs.
runtime=${NODE:-nodejs}
if ! command -v "$runtime" >/dev/null; then
  echo "there's no $runtime to run src/live.js" >"$SKIP_FILE"
  exit 0
fi

exec "$runtime" "$(dirname "$0")/live.cjs"
