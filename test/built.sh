#!/bin/sh
# Runs these programs as a user would, with the optimizer on.
set -e
for source in test/built/*.stet test/deep.stet; do
  program="tmp/$(basename "$source" .stet)"
  stet build "$source" -o "$program"
  "$program"
done
