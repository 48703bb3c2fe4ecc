#!/bin/sh
# Tries the built program, $PROGRAM, on real files. It runs in an empty folder.
set -eu

seq 1 500 > census.txt
"$PROGRAM" camp init camp
"$PROGRAM" camp add census.txt
"$PROGRAM" camp status | grep -q 'census.txt  1892/1892 .* complete'

# A whole contact works as one pipeline.
"$PROGRAM" base init base
"$PROGRAM" base summary -o - | "$PROGRAM" camp send - -a 1000 -o - | tee transfer |
  "$PROGRAM" base receive - | grep -q partial
[ "$(wc -c < transfer)" -eq 1000 ]
"$PROGRAM" base summary -o - | "$PROGRAM" camp send - -a 1000 -o - |
  "$PROGRAM" base receive - | grep -q complete

"$PROGRAM" base deliver inbox
cmp census.txt inbox/*-camp-census.txt
