#!/bin/sh
# Tries the built program, $PROGRAM, on real files. It runs in an empty folder.
set -eu

seq 1 500 > census.txt
"$PROGRAM" camp init camp
"$PROGRAM" camp add census.txt
"$PROGRAM" camp status | grep -q 'census.txt  1892/1892 .* complete'
