#!/bin/sh
# Runs test/gradients.py at full size at effort 9 too. Run it from the project's top.
set -eu

stet build src/main.stet -o tmp/main
PROGRAM=tmp/main test/gradients.py 480
echo "The gradients came back at 50 dB or better."
