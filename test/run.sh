#!/bin/sh
# Runs the built program, $PROGRAM, with the real Python.
set -e
echo 2 | "$PROGRAM" 7 | grep -q '^Right'
