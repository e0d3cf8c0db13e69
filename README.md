# fractal
This command makes a photograph small enough to send over a slow connection. You say how many bytes
the file may take, and it's never larger. The price is some detail, and some time spent encoding. In
one trial, a gray 900 by 277 seascape was coded into 6,190 bytes at 32.1 dB, where a baseline JPEG
of that size had 29.7 dB. More decibels (dB) mean a closer copy.

It works by describing the photograph as shrunken copies of its own parts. Each square of the
picture has a *mapping*, which names a square of twice the side, to be shrunk, turned and adjusted
in brightness. The worst squares are split until the budget is spent. The decoder starts from flat
gray and repeats those mappings, at any whole-number enlargement.

## Getting started
Build it with `stet release -o out/fractal`. The first build proves everything, which takes about
ten minutes on four cores. Then run these commands from the project's top:

    stet run bench/photograph.stet -- 640 480 1 3 > sample.ppm
    out/fractal encode sample.ppm sample.frac --budget 6k
    out/fractal decode sample.frac back.ppm
    out/fractal decode sample.frac poster.ppm --scale 4 --smooth

The first line draws a made-up color photograph, so that you have one to try. The second codes it
into at most 6,000 bytes, and sample.frac is the file that you'd send. The last two turn that file
back into a picture, at its own size and then four times as wide and high. To run them again, add
`--force` to each `encode` and `decode`, since their outputs now exist.

## Options
| Option | Command | Meaning |
|-|-|-|
| `--budget BYTES` | encode | The file may take at most this many bytes. `6k` is 6,000 and `6KiB` is 6,144. A point needs a unit larger than a byte, as in `1.5k`, so `20.000` is a wrong command line. 13 is always enough for gray, and 16 for color, plus what a caption takes. |
| `--effort N` | encode | This sets how hard it searches, from 1 to 9. It's 5 by default, and each step compares twice the candidates. |
| `--gray` | encode | The color is left out, and the whole budget is spent on brightness. This changes nothing for a PGM. |
| `--caption TEXT` | encode | The file keeps this line of text. It may have up to 200 bytes of UTF-8, with no control characters (U+0000 to U+001F and U+007F to U+009F). Any other text is a wrong command line. An empty one is the same as none. |
| `--scale N` | decode | The picture is enlarged N times. |
| `--smooth` | decode | The seams between squares are softened, which usually looks better. This does nothing to a finely coded file (see NOTES.md). |
| `--max-pixels N` | decode | The picture may have at most N pixels, after `--scale`, where a color pixel counts as one. N is 250,000,000 by default, which lets a 12-megapixel photograph be enlarged four times. A larger picture is refused, with the least N that would allow it. No N allows more than 2^46. |
| `--force` | both | The output may replace a file that has anything in it, which is otherwise refused, even through a link. Empty files, devices, named pipes and `-` don't need this. An output that's the input is still refused. |

A file named `-` is standard input or output. The exit code is 1 if the input or the budget is
refused, 2 for a wrong command line, an unreadable input or an output that mustn't be replaced, 3 if
the output can't be written, 102 if memory is refused, and 141 if standard output is a pipe that's
closed early.

## Which files are read
`encode` reads a gray PGM or a color PPM, which it knows by its contents and not by its name. The
picture may be binary or plain, and of any depth, which is first rounded to 8 bits. Each side can be
up to 65,535 pixels. Only the first picture in a file is read. Convert a JPEG or a PNG with another
program first.

A binary PGM or PPM whose header's lines end in CR LF is refused, as the LF would be read as a
sample. That's whenever the blank that ends the header is a CR, the next byte is an LF, and any byte
is left after the last sample, counting that LF as the samples' first byte. A plain PGM or PPM may
use CR LF.

`decode` reads the files that `encode` writes, in gray or in color, and with or without a caption.
It refuses a damaged file, and says of any other kind that it can't read it. It writes a binary PPM
for a color file, and a binary PGM for a gray one, whatever the output is named. The coded file's
format is at the top of src/fractal_file.stet.

## Color
A gray picture has one layer. A color picture is coded as JPEG's three layers of brightness,
blueness and redness, each at full size and with its own squares. No layer has a set share of the
budget: the next square to be split is the worst in any of them.

A PPM that has no color, or is coded with `--gray`, gives exactly the file that a PGM of its
brightness does.

## Captions
This codes the same photograph with a caption:

    out/fractal encode sample.ppm captioned.frac --budget 6k --caption "El Malecón, by Ana"

A caption takes its own bytes and one more out of the budget. It's never cut short or dropped to
make room: a budget that can't hold both it and the picture is refused, with the least that would.

`decode` writes it as the second line of the picture, straight after `P5` or `P6`: a `#`, one space
and the caption. Comments in `encode`'s input are ignored, so to keep a caption when you code a
decoded picture again, give it again.

## Known limits
- **A larger budget can give a worse picture.** It has lost 0.6 dB on a photograph, and 4 dB or more
  on checkerboards. It can lose much more on text: a page of blocky letters fell from 21.4 dB at
  `18k` to 8.7 dB at `22k`. The encoder judges its mappings on the photograph and not on what's
  decoded, and splits the worst square even if that does harm.
- **A larger budget can also buy a larger file of the same pixels.**
- **No budget is sure to keep detail that's one pixel wide,** such as dithering or graph paper.
- **`--smooth` can spoil a black and white drawing that was coded exactly.**
- **Ctrl-C during a save can leave a hidden file** beside the output, with a name that ends in
  `.saving~`. The old output is intact.
- **If you give two captions, the last is kept.**

## Speed
bench/load.py times a batch of made-up photographs. These are its times for each picture, on four
shared cores of an AMD EPYC with AVX-512. With only AVX2, the batch takes about a third longer.

| Picture | Encode | At effort 9 | Decode | At `--scale 3 --smooth` |
|-|-|-|-|-|
| 1,024 by 768, in 20 to 60 kB | 0.04 s, 28 MB | 0.11 s, 30 MB | 0.005 s | 0.013 s |
| 4,000 by 3,000, in 200 or 500 kB | 0.45 s, 235 MB | | 0.025 s, 21 MB | 0.11 s, 114 MB |

Color was timed on a slower machine, with four shared cores of an Intel Xeon, so gray is given again
to compare. Both are 12 megapixels, in 200 or 500 kB.

| Picture | Encode | Decode | At `--scale 3 --smooth` |
|-|-|-|-|
| 4,000 by 3,000, in color | 1.4 s, 620 MB | 0.085 s, 34 MB | 0.9 s, 228 MB |
| 4,000 by 3,000, in gray | 0.95 s, 238 MB | 0.045 s, 21 MB | 0.28 s, 114 MB |

A drawing that repeats itself exactly takes longer to encode, as its many equal matches have to be
compared in order.

Decoding takes about 1 byte of memory for each gray pixel that it makes, or up to 2.5 if the picture
is a thin strip. A color pixel takes about 2 bytes, or up to 10.5. Even a tiny file can describe a
huge picture, which is why there's `--max-pixels`. That doesn't limit the memory for the file's own
squares. A file of the smallest squares takes about 55 times its length to read, even if it's then
refused, and 120 times to decode.

## What's proved
Stet's prover has shown that these hold for every input, both for gray pictures and for every layer
of a color one. They have three gaps in common. No proof says that the decoded picture looks like
your photograph. Reading the command line, and reading and saving files, are only tested. And any
step may run out of memory.

- **A layer's squares cover it exactly once,** after every split and in every file that's accepted.
- **The file, with all its layers and its caption, is never larger than the budget.** A budget of 13
  bytes for gray or 16 for color, plus what the caption takes, is never too small. A split is
  refused only if it wouldn't fit. That the encoder keeps splitting until then is only tested.
- **The square that's split is the splittable one with the largest error in any layer,** and the
  other squares stay as they are. Measuring the errors is only tested.
- **A file reads back as it was written,** with the same size, layers, squares and mappings. So a
  file that the encoder made is never called damaged, though it may be over `--max-pixels`.
- **A caption comes back byte for byte,** as the second line of the decoded picture's header. The
  rule for captions is exactly the one given for `--caption` above, so none can spill onto another
  line.
- **Colors are turned into layers, and back, by the exact formulas, correctly rounded.** Those two
  steps alone move red, green and blue by at most a level, and tint no gray. Coding the layers in
  between loses more, and can tint a gray that's beside a color. Only tests cover reading a PPM's
  samples, the encoder keeping the layers in order, and lining up their decoded rows.
- **A PPM that has no color, or whose color is left out, has brightness as its only layer.** Any
  other has all three. That it then gives the same file as a PGM is only tested.
- **Every mapping reduces contrast.** Two pixels of a shrunken source end up at most 15/16 as far
  apart, before rounding to a 64th of a gray level, and never farther apart after it.
- **Every copied pixel is painted by its square's mapping,** with the file's source, turn, contrast
  and brightness, to the nearest 64th of a gray level. That's proved for one band of rows in one
  round, from the second round on. The rest of decoding is only tested: the first round, which place
  and gray a file's numbers stand for, which part of a source is averaged, rounding to whole grays,
  putting the bands and rounds together, and `--smooth`.
- **Decoding repeats the mappings at most 31 times,** and then paints the result in one last round.
  Every round's painting ends. That writing the result ends is only tested.
- **A picture over `--max-pixels` is never written,** and the decoder refuses it before it takes any
  memory for the pixels. The decoder refuses no picture that's within both its limit and 2^46
  pixels. Only tests cover the default, the message, and that exactly width times height pixels are
  written.
- **Without `--force`, a named output is only written after the program has looked,** and found no
  regular file with anything in it. That it looks first, before it reads the input, is only tested.
- **No fractal file can crash the reader or the decoder,** at any scale, and with or without
  `--smooth`. No PGM or PPM can crash or hang its reader, or crash its separation into layers. The
  encoder's search has no such proof (see the next section).

The longer proofs are in src/proofs/.

## What's checked as it runs
These aren't proved, but a check that failed would stop the encoder before it wrote anything.
- On every split, the encoder checks that the search answered for the squares that it was asked
  about, with sources that exist.
- The search's indexes and sums are checked. No proof says that a picture can't trip one, but
  test/odd_pictures.py tries hundreds of odd shapes, in extreme grays and colors.

## What's only tested
These held on the inputs that the tests try. `stet test --thorough --scripts` runs the tests, apart
from the scripts in slow/, which you run by hand.
- A file with any changed bit or a missing end is refused, and one with a bad caption is called
  damaged.
- A real encoding splits its squares in the order of the errors that are measured from their pixels.
  NOTES.md says what an error is.
- The encoder makes up to three tries, and keeps the one with the least error over all layers.
- A whole decoded layer is within a level of a plain floating-point version's.
- The saved files in test/old/ always decode to the same bytes (test/old_files.py).
- A picture with a caption is coded as it would be without one, in what's left of the budget.
- The encoder writes the same file, and the decoder the same pixels, as the plain versions in
  src/plain_*.tests.
- The same picture and options give the same file and pixels on any number of cores, and with or
  without AVX-512. test/cores.py tries 1, 2, 3 and all cores, and slow/without_avx512.sh both
  builds.
- The sorted search comes close to trying every source, on a small photograph and on small repeated
  gradients. It doesn't allow for contrast coming in steps, so a square can miss a quarter of what
  its best source would gain. Two larger gradients come back at 50 dB or better (test/gradients.py).
- A budget that's half as large again gives a better picture, on two samples. That isn't so of every
  picture (see Known limits).
- The output file is the old one or the new one, whatever fails while it's saved.
- A picture is refused for CR LF, and a budget for a point, just as described above.
- The build command and the examples above work in a new clone with an empty cache
  (slow/first_build.sh). No other check shows that, so run it after a change to proved code.
