#!/bin/sh
# Runs the built program, $PROGRAM, in an empty folder.
set -e

printf 'film a\nshots 1ms 10 20\n' > job
"$PROGRAM" job | grep -q '^Finished 0.030s of work'
