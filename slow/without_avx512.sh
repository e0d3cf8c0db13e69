#!/bin/sh
# Checks that a build without AVX-512 writes the same files and pictures as the usual one. Both have
# to match the scripts' digests. Run it from the project's top, on a machine that has AVX-512.
set -eu

grep -q avx512 /proc/cpuinfo || echo "This machine has no AVX-512, so both builds run the same code."
stet build src/main.stet -o tmp/main
stet build src/main.stet --no-avx512 -o tmp/without_avx512

for program in tmp/main tmp/without_avx512; do
  PROGRAM=$program test/cores.py
  PROGRAM=$program test/large.py
done

echo "Both builds wrote the same."
