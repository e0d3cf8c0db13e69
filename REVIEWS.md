# Reviews

## 2027-01-08, at 3b2eb3f
One bug, in building the program. None was found in what the built program does.

### Bug: README's build command fails on a machine that hasn't proved the project before
- **Input:** in a new clone, with stet 20270105-b000e3838, run `stet release -o out/fractal`. If the
  machine has run a thorough proof, add `--fresh`.
- **Right answer:** out/fractal is built. It's the only way that README.md gives to get the program.
- **What it did:** after about 8 minutes on four cores, it built nothing, and printed

      src/tiles.stet:299:13: error: unproved: This call may not satisfy a `require` clause of
      `Reader.shrunk` in `paint_shrunk<32>`: `@has_pair(half, n, pair)`. The prover gave up.
      ...
      The release wasn't built.

  It did so both on a new machine and with `--fresh`. With `--thorough` the release passes, and so
  does the plain command from then on, on that machine. That run saves nothing to commit.

### For the owner to decide
These follow README.md and NOTES.md, or the format's own rules, but could hurt a user.
1. **A slip can replace a photograph, with exit code 0.** In a folder with just a.ppm and b.ppm,
   `fractal encode *.ppm -b 6k` replaces b.ppm with a.ppm's code.
   `cat p.ppm | fractal encode - p.ppm -b 500` replaces p.ppm with its own. Should `encode` refuse
   an output that's already a PGM or a PPM?
2. **A larger budget can lose a lot on text, too.** A made-up page of blocky letters, 640 by 480,
   came back at 16.6 dB in 15,159 bytes, and at 11.8 dB in 18,190. README.md only warns of such a
   loss on checkerboards. On a smaller page, most of the loss was already there with the mappings
   applied to the photograph itself, so the encoder could see it.
3. **No budget saves detail that's one pixel wide.** With `--budget 1G`, a dithered picture came
   back at 10.7 dB in a file larger than its PGM, and graph paper at 22.6 dB. Nothing warns of it.
4. **A binary PPM whose header lines end in CR LF changes color without a warning.**
   `P6\r\n2 1\r\n255\r\n` and two red pixels come back green, as the LF is read as the first sample.
   That's the format's rule, and the byte that's left over is ignored.
5. **`--max-pixels` doesn't bound a file's own memory.** A 3.7 MB color file of the smallest squares
   took 379 MB to decode, and 198 MB to be refused. At that rate, a 55 MB file that's within the
   default limit would take over 5 GB.
6. **Ctrl-C during a save leaves a hidden file,** such as `.out.af63e24c8601f6be.saving~`, which was
   560 MB in one try. The old output is intact. The next save to that name removes the leftover, but
   a save to another name doesn't.
7. **A caption can be lost by a slip.** Of two `--caption`s, only the last is kept. If `$TEXT` is
   empty, `--caption $TEXT --gray` makes a color file with the caption "--gray".

### Tried, with nothing found
- Captions that look like options, comments or sizes, odd and invalid UTF-8, and 128 mixes of
  caption length, budget and `--gray`, each compared with the file that has no caption.
- 600 random files, at scales from 1 to 97, against a floating-point decoder written for the review.
  No pixel was 0.6 of a level off. Their color versions matched the exact mix of their layers, with
  and without `--smooth`.
- Every flipped bit and every cut of a captioned color file, and 8,000 changes with a good checksum.
- PGM and PPM headers with comments, odd blanks and odd depths, and two pictures or files joined.
- Links, named pipes, redirections, closed streams, a full disk, odd names, a kill while saving, six
  runs saving to one name, and 1 to 4 cores.
- 4,000 pictures from test/odd_pictures.py, 15 designs at 12 megapixels with budgets up to 1G, and
  strips 65,535 long. The slowest at 12 megapixels took 86 s, in 2 MB at effort 9.
- Gray pictures of 65,535 by 65,535, which took up to 202 s and 10 GB to encode, and came back at
  70 dB or better. The largest color picture wasn't tried, as it needs more memory than there was.
- All pictures were made up, but for one real one of 150 by 103.

## 2027-01-08, a second review, at 5f27ab5
One small bug, in the search. No panic, hang or file over its budget was found. The code hasn't
changed since the review above, whose bug wasn't tried again.

### Bug (small): on a repeated gradient, the search misses every good source of the smallest squares
- **Input:** this picture, and `fractal encode saw.pgm saw.frac --budget 1M`, at effort 1, 5 or 9.

      python3 -c "open('saw.pgm', 'wb').write(
          b'P5\n640 480\n255\n' + bytes(x * 4 % 256 for x in range(640)) * 480)"

- **Right answer:** squares with almost no error. README.md says that the sorted search comes close
  to trying every source. The very first source, unturned and at 7/16, leaves each 2 by 2 square
  an error of 0.25, and the budget has room for that.
- **What it did:** it left all 76,800 squares flat, each with an error of 16, in 89,613 bytes. Every
  pixel came back 2 levels off, at 42.1 dB, where `--budget 80k` gives 50.8 dB. That's hard to see
  by eye. Ramps of the same slope that go up and then down, with no jump, come back exactly.

### For the owner to decide
1. **`--budget 20.000` means 20 bytes.** Someone who writes thousands with a point gets a picture of
   seven grays, with exit code 0 and no warning. `20,000` is refused. Should a point need a unit?
2. **`--smooth` can spoil a black and white drawing that was coded exactly.** A 640 by 480
   checkerboard of 4-pixel squares comes back exactly with `--budget 20k`, and `--smooth` then moves
   pixels by up to 64 levels. A page of blocky letters went from exact to 28.8 dB.
3. **A larger budget can buy a larger file of the very same pixels.** That checkerboard takes 10,413
   bytes with `20k`, and 24,813 with `30k`. The page took 157 kB with `200k`, and 555 kB with `800k`.
4. **`decode` has the same slip as item 1 of the review above.** With just a.frac and b.frac,
   `fractal decode *.frac` replaces b.frac with a.frac's picture, and exits with 0.

### Tried, with nothing found
- Older programs, built from the history. 1,500 pictures gave the same files and pixels as before
  captions, and the 989 gray ones the same as before color and before tuning. A captioned file, and
  a color one, each got "that this version can read" from the program before it.
- Errors measured from those gray files, by a reader written for the review. The 356 that stopped
  short of the budget had no splittable error left. In 308 others, 16 more bytes split the worst.
- The encoder's time on 1,200 repeating designs, on 18 others such as halftones and barcodes, on a
  picture that holds its own thumbnail, and on its own decoded output. None was out of line. Color
  took 21 s at 12 megapixels with `1G`, and 3 s at 50 megapixels with `1M`.
- README's memory for each decoded pixel, on 22 strips and squares at the default pixel limit.
- Limits on memory, stack, file size and open files, slow pipes that don't block, an output that's
  private or has a hard link, and odd spellings of numbers.
- All pictures were made up. bench/photograph.stet draws a garbled one at 8,160 by 6,120, so don't
  judge quality by it at that size.
