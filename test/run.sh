#!/bin/sh
# Runs the built program, $PROGRAM, with the real Python.
set -e
test "$("$PROGRAM" 7)" = 2
