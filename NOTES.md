# Notes

## Open questions about the spec
None.

## Rules that must always hold
1. Every pixel of my picture is in exactly one square of each layer.
2. My file, with all its layers and its caption, is never larger than the budget that I gave.
3. Every mapping reduces contrast.
4. Decoding ends within a fixed number of rounds, whatever file I was sent.
5. The next square to be split is always the splittable one with the largest error in any layer.
6. What my friend decodes is what I encoded, and a damaged file is refused without a crash.
7. No file, at any scale, makes the decoder produce more pixels than my limit, or take the memory
   for them.
8. An intact file that's within my limit, and within 2^46 pixels, is never refused for its size, and
   the limit makes no difference to its pixels.
9. Every old file decodes to the same bytes, and my new file is in the oldest format that can hold
   it. So the program from before there was color can read it if it's gray and has no caption, the
   one from before captions can if it has no caption, and the one from before `--force` always can.
   A program that's too old for a file says that it can't read it, and not that it's damaged.
10. My friend gets my whole caption, byte for byte, with its spaces. It's never cut short or
    dropped.
11. My picture's layers, and its decoded red, green and blue, are worked out exactly. Then they're
    rounded to whole levels, with halves going up, and kept within 0 to 255.
12. Unless I give `--force`, a file that I name is never replaced if it had anything in it when the
    command started.
13. A command that's refused leaves every file as it was.

## Other rules
### Pictures and colors
- A PPM is gray if every pixel has equal red, green and blue at 8 bits. Any other is in color, even
  if its blueness and redness round to 128 all over.
- Brightness is Y = 0.299 R + 0.587 G + 0.114 B. Blueness is 128 + (B - Y) / 1.772, and redness is
  128 + (R - Y) / 1.402, from a Y that isn't rounded yet.
- Those formulas are undone after each layer has been decoded, enlarged and smoothed as a gray
  picture is.

### Encoding
- A square may hang over the right or bottom edge, and only its part inside the picture counts.
- A square copies only from its own layer. It may instead be one flat gray, as a mapping that leaves
  no contrast at all.
- A square's error is the sum of its pixels' squared errors when its mapping is applied to the
  photograph itself, so of two squares that look equally wrong, the larger is split first. It's
  measured before the mapping stops at black and white, so a square whose mapping goes past either
  can be split ahead of one that looks worse. Errors count alike in all three layers.
- Any square with a side above 2 pixels is splittable. If the worst of them can't be split within
  the budget, encoding stops, and doesn't go on to a cheaper one.
- Encoding stops short of the budget once no splittable square in any layer has any error.
- The encoder's tries at spending the budget have more or fewer flat squares, and finer or coarser
  brightness. Rule 5 holds within each try, and a try's brightness is equally fine in all layers.

### Decoding
- Decoding stops early, once a round moves no source by more than an eighth of a gray level.
- The strength of `--smooth` comes from how coarse the file's brightness is, and it does nothing if
  the smallest squares have 7 or 8 bits. That's usual with a generous budget, but a plain sky gets
  it with a tight one too.
- A damaged file is reported as damaged, whatever size it seems to describe. It's refused whole,
  even if some of its layers are intact.
- A file is damaged if it holds a caption that `encode` would refuse, or if its version says that it
  has a caption and that's empty.
- A picture over `--max-pixels` is refused in one line, which gives its width, its height and the
  least limit that would allow it, in plain digits. One of more than 2^46 pixels is refused as too
  large to hold instead. A refusal's time and memory may grow with the file's length, but not with
  the picture's size.

### The command line and the output
- An exponent isn't a unit, so `--budget 1.5e3` is a wrong command line, though `15e2` is 1,500.
- Whatever follows `--caption` is the caption, even if it starts with a dash. One that's all spaces
  is kept too.
- `--max-pixels` is a whole number from 1 to 2^63 - 1, and anything else is a wrong command line.
- An output counts as the input even through a link or a redirection. The program can't see what
  feeds a pipe, so `--force` can replace that. Nor can it stop the shell's `>` from emptying a file.
- The output is only looked at when the command starts, so a file that's put there later is
  replaced.
- `/dev/stdout` counts as a link, so it needs `--force` if it leads to a regular file with anything
  in it.
- Some devices can't be written, with or without `--force`, such as `/dev/zero` or a link to
  `/dev/null`. The exit code is 3.
