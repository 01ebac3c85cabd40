#!/bin/sh
# Runs the built program, $PROGRAM, in an empty folder.
set -eu

"$PROGRAM" K/4 R24 K24 Y/4 --threads 200 | grep -q 'Warp: 200 threads'
"$PROGRAM" --help | grep -q usage
