#!/bin/sh
# Runs the built program, $PROGRAM, in an empty folder.
set -eu

"$PROGRAM" K/4 R24 K24 Y/4 | grep -q 'every 104 threads'
"$PROGRAM" --help | grep -q usage
