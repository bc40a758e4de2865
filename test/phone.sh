#!/bin/sh
# Runs the tests that need a real layout, in Chromium. They're kept out of a plain `stet test`, so
# that a release doesn't need Chromium.
cd "$(dirname "$0")/.." || exit

# Run alone, for the reason that play.sh gives.
exec 9<"$PROGRAM"
flock --exclusive 9 || exit

exec stet test src/phone.tests --browser --skip-without-chromium
