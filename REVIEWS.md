# Reviews

## 2027-01-08, at 3b2eb3f
One bug, in building the program. None was found in what the built program does.

### Bug: README's build command fails on a machine that hasn't proved the project before
- **Input:** in a new clone, with stet 20270105-b000e3838, run `stet release -o out/fractal`. If the
  machine has run a thorough proof, add `--fresh`.
- **Right answer:** out/fractal is built. It's the only way that README.md gives to get the program.
- **What it did:** after about 8 minutes on four cores, it built nothing, and printed

      src/tiles.stet:299:13: error: unproved: This call may not satisfy a `require` clause of
      `Reader.shrunk` in `paint_shrunk<32>`: `@has_pair(half, n, pair)`. The prover gave up.
      ...
      The release wasn't built.

  It did so both on a new machine and with `--fresh`. With `--thorough` the release passes, and so
  does the plain command from then on, on that machine. That run saves nothing to commit.

### For the owner to decide
These follow README.md and NOTES.md, or the format's own rules, but could hurt a user.
1. **A slip can replace a photograph, with exit code 0.** In a folder with just a.ppm and b.ppm,
   `fractal encode *.ppm -b 6k` replaces b.ppm with a.ppm's code.
   `cat p.ppm | fractal encode - p.ppm -b 500` replaces p.ppm with its own. Should `encode` refuse
   an output that's already a PGM or a PPM?
2. **A larger budget can lose a lot on text, too.** A made-up page of blocky letters, 640 by 480,
   came back at 16.6 dB in 15,159 bytes, and at 11.8 dB in 18,190. README.md only warns of such a
   loss on checkerboards. On a smaller page, most of the loss was already there with the mappings
   applied to the photograph itself, so the encoder could see it.
3. **No budget saves detail that's one pixel wide.** With `--budget 1G`, a dithered picture came
   back at 10.7 dB in a file larger than its PGM, and graph paper at 22.6 dB. Nothing warns of it.
4. **A binary PPM whose header lines end in CR LF changes color without a warning.**
   `P6\r\n2 1\r\n255\r\n` and two red pixels come back green, as the LF is read as the first sample.
   That's the format's rule, and the byte that's left over is ignored.
5. **`--max-pixels` doesn't bound a file's own memory.** A 3.7 MB color file of the smallest squares
   took 379 MB to decode, and 198 MB to be refused. At that rate, a 55 MB file that's within the
   default limit would take over 5 GB.
6. **Ctrl-C during a save leaves a hidden file,** such as `.out.af63e24c8601f6be.saving~`, which was
   560 MB in one try. The old output is intact. The next save to that name removes the leftover, but
   a save to another name doesn't.
7. **A caption can be lost by a slip.** Of two `--caption`s, only the last is kept. If `$TEXT` is
   empty, `--caption $TEXT --gray` makes a color file with the caption "--gray".

### Tried, with nothing found
- Captions that look like options, comments or sizes, odd and invalid UTF-8, and 128 mixes of
  caption length, budget and `--gray`, each compared with the file that has no caption.
- 600 random files, at scales from 1 to 97, against a floating-point decoder written for the review.
  No pixel was 0.6 of a level off. Their color versions matched the exact mix of their layers, with
  and without `--smooth`.
- Every flipped bit and every cut of a captioned color file, and 8,000 changes with a good checksum.
- PGM and PPM headers with comments, odd blanks and odd depths, and two pictures or files joined.
- Links, named pipes, redirections, closed streams, a full disk, odd names, a kill while saving, six
  runs saving to one name, and 1 to 4 cores.
- 4,000 pictures from test/odd_pictures.py, 15 designs at 12 megapixels with budgets up to 1G, and
  strips 65,535 long. The slowest at 12 megapixels took 86 s, in 2 MB at effort 9.
- Gray pictures of 65,535 by 65,535, which took up to 202 s and 10 GB to encode, and came back at
  70 dB or better. The largest color picture wasn't tried, as it needs more memory than there was.
- All pictures were made up, but for one real one of 150 by 103.
