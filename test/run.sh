#!/bin/sh
# Runs the built program, $PROGRAM, in an empty folder.
set -eu

echo 'Item,Count' > plain.csv
if "$PROGRAM" plain.csv oak.fods --out out 2> err; then exit 1; fi
grep -q "isn't well-formed XML" err
