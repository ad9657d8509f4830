#!/bin/sh
# Runs the programs in test/built as a user would, with the optimizer on.
set -e
for source in test/built/*.stet; do
  program="tmp/$(basename "$source" .stet)"
  stet build "$source" -o "$program"
  "$program"
done
