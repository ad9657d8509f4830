#!/bin/sh
# Runs deep.stet again with the optimizer on, which changes the sizes of the stack's frames.
set -e
stet build test/deep.stet -o tmp/deep
tmp/deep
