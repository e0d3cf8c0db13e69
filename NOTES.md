# Notes

## Open questions about the spec
- **Which squares are "splittable"?** Here it's any square with a side above 2 pixels. If the worst
  of them can't be split within the budget, encoding stops, and doesn't go on to a cheaper one.
- **What's a square's "error"?** Here it's the sum of its pixels' squared errors when its mapping is
  applied to the photograph itself, so of two squares that look equally wrong, the larger is split
  first. It's measured before the mapping stops at black and white. A square whose mapping goes past
  either can therefore be split ahead of one that looks worse. Measuring it afterward would take
  another pass over each square's pixels, and would change the files, though by no more than 0.04 dB
  either way in a trial on four pictures.
- **How do squares cover a picture of any shape?** Here a square may hang over the right or bottom
  edge, and only its part inside the picture counts.
- **Is a square of one flat gray allowed?** Here it is, as a mapping that leaves no contrast at all.
  A picture that's too small to hold a larger square has no other choice.
- **Should `--smooth` soften every file?** Here its strength comes from how coarse the file's
  brightness is, and it does nothing if the smallest squares have 7 or 8 bits. That's usual with a
  generous budget, but a plain sky gets it with a tight one too. A least strength of 3 gray levels
  gained 0.1 dB there, and lost up to 1 dB with generous budgets.
- **Should the decoder refuse a huge picture unless it's asked for?** Here it doesn't, so a file of
  13 bytes can take 4 GB of memory, and as much of the disk.

## Rules that must always hold
1. Every pixel of my picture is in exactly one square.
2. My file is never larger than the budget that I gave.
3. Every mapping reduces contrast.
4. Decoding ends within a fixed number of rounds, whatever file I was sent.
5. The next square to be split is always the splittable one with the largest error.
6. What my friend decodes is what I encoded, and a damaged file is refused without a crash.

## Other rules
- A side of a picture can be at most 65,535 pixels, which is all that a file can record.
- A PGM may be binary or plain, and of any depth, which is rounded to 8 bits. Only the first picture
  in a file is read. A color picture is refused.
- Encoding stops short of the budget once no splittable square has any error.
- The encoder spends the budget up to three times, with more or fewer flat squares and finer or
  coarser brightness, and keeps the result with the least error. Rule 5 holds within each try.
- The same picture and options give the same file, on any number of cores, and with or without
  AVX-512.
- Decoding stops early, once a round moves no source by more than an eighth of a gray level.
- A scale that would make more than 2^46 pixels is refused.
- An output that's the same file as the input is refused, even through a link or a redirection. Any
  other existing output is replaced. The program can't see what feeds a pipe, or stop the shell's
  `>` from emptying the input.
