// These tests run the real main on a simulated machine.
import server/scenarios {
  CommandResult, check_all_or_nothing, main_host, read_file, read_file_bytes, run_command,
  write_file,
}
import shlex
import ./samples { with_checksum }

// Runs a test's commands on a machine that has a photograph, and a picture that's all one gray.
fn with_tool(steps: fn()) {
  scenarios.run(main, autostart: false, files: [("flat.pgm", "P5 2 1 255 aa")], () => {
    photo = samples.scene(24, 18, 1)
    header = pnm.header(photo.width, photo.height, false, "")
    write_file("photo.pgm", concat([header, photo.pixels]))
    steps()
  })
}

fn saved(name: Str) -> List<u8> { read_file_bytes(name) else panic("there's no {name}") }

fn refusal(exit_code: u8, message: Str) -> CommandResult {
  CommandResult { exit_code, stderr: "fractal: {message}\n" }
}

fn over_limit(name: Str, size: Str, least: Str) -> CommandResult {
  advice = "to allow it, pass --max-pixels {least}"
  refusal(1, "{name}: the picture would be {size}, which is over the limit; {advice}")
}

// A plain PGM of 2 by 2 pixels that are all one gray. That gray is an A in a binary PGM.
const flat_square = "P2\n# not a caption\n2 2\n255\n65 65 65 65\n"

const two_colors = "P3\n# two colors of the same brightness\n4 2\n255\n"
  + "105 111 73  105 111 73  67 121 121  67 121 121\n".repeat(2)

// ---- Coding and decoding ----

test "a photograph is coded within its budget, and decoded at any scale" with scenarios {
  with_tool(() => {
    expect run_command("encode photo.pgm photo.frac --budget 0.1k") == CommandResult {}
    expect 88 <= saved("photo.frac").size <= 100
    expect run_command("decode photo.frac back.pgm") == CommandResult {}
    expect saved("back.pgm").starts_with("P5\n24 18\n255\n")
    expect run_command("decode photo.frac large.pgm --scale 3") == CommandResult {}
    expect pnm.parse(saved("large.pgm")) is :gray(large) and large.pixels.size == 72 * 54
    expect run_command("decode photo.frac soft.pgm --scale 3 --smooth") == CommandResult {}
    expect saved("soft.pgm").size == saved("large.pgm").size
      and saved("soft.pgm") != saved("large.pgm")
  })
}

test "a dash is standard input or output" with scenarios {
  with_tool(() => {
    expect run_command("encode - flat.frac -b 99", input: "P2 2 1 255 85 85") == CommandResult {}
    expect run_command("decode flat.frac - -s 2")
      == CommandResult { stdout: "P5\n4 2\n255\nUUUUUUUU" }
  })
}

test "a file that was sent decodes to exactly these pixels, enlarged or smoothed" with scenarios {
  with_tool(() => {
    copies = "FC\x01\0\x04\0\x04U<\{\x15!\0/\x12X\r"
    pixels =
      "BBdL**&&22dL3377" + "::^Q\x1a\x1a\x14 ".repeat(2) + "D=QQ$$$$".repeat(2) + "G:UU$$$$G:LL$$$$"
    expect run_command("decode - - --scale 2", input: copies)
      == CommandResult { stdout: "P5\n8 8\n255\n{pixels}" }

    step = "FC\x01\0\x0f\0\x013\x1c)\x1cd\0"
    expect run_command("decode - - --smooth", input: step)
      == CommandResult { stdout: "P5\n15 1\n255\nffffffilqtwwwww" }
  })
}

// ---- The command line ----

test "the help covers color, captions, --force and the limit on pixels" with scenarios {
  (command, topics) = each<(Str, List<Str>)>(
    ("", ["color", "PPM", "--caption", "--force"]),
    ("encode", ["--gray", "--caption TEXT", "--force"]),
    ("decode", ["--force", "--max-pixels N", "(250000000 by default)"]),
  )

  with_tool(() => {
    help = run_command("{command} --help").stdout
    for topic in topics { expect help.contains(topic) }
  })
}

test "a wrong command line exits with 2" with scenarios {
  arguments = each(
    "",
    "encode photo.pgm out",
    "encode photo.pgm out -b lots",
    "encode photo.pgm out -b -5",
    "encode photo.pgm out -b 1.5ñ",
    "encode photo.pgm out -b 99 -e 10",
    "encode photo.pgm out -b 99 --max-pixels 999",
    "encode photo.pgm out -b 99 --caption",
    "decode photo.pgm out --caption Havana",
    "decode photo.pgm out -s 0",
    "decode photo.pgm out -s 1.5",
  )

  with_tool(() => {
    result = run_command(arguments)
    expect result.exit_code == 2 and result.stderr.contains("see --help")
  })
}

test "a point between a budget's thousands is a wrong command line" with scenarios {
  budget = each("20.000", "20.", "20.000B")
  with_tool(() => {
    result = run_command("encode - out --budget {budget}", input: flat_square)
    expect result.exit_code == 2 and result.stderr.starts_with("fractal: --budget ")
    expect read_file_bytes("out") is none
  })
}

test "--max-pixels has to be a whole number, from 1 to the most that fits" with scenarios {
  limit = each("0", "-1", "lots", "1.5", "6k", "9223372036854775808")
  with_tool(() => {
    expect run_command("encode flat.pgm flat.frac -b 99") == CommandResult {}
    result = run_command("decode flat.frac - --max-pixels {limit}")
    expect result.exit_code == 2 and result.stdout == ""
    expect result.stderr.starts_with("fractal: --max-pixels ")
  })
}

// ---- Refused inputs ----

test "a refusal says why, and leaves the output alone" with scenarios {
  with_tool(() => {
    write_file("out", "earlier")
    write_file("cut.frac", "FC\x01 and so on")
    write_file("color.ppm", "P6 1 1 255 abc")
    write_file("long.pgm", "P5 65536 1 255 " + "a".repeat(65_536))
    expect run_command("encode flat.pgm flat.frac -b 99") == CommandResult {}

    expect run_command("encode photo.pgm out -b 12 --force")
      == refusal(1, "photo.pgm: it needs a budget of at least 13 bytes")
    expect run_command("encode color.ppm out -b 15 --force")
      == refusal(1, "color.ppm: it needs a budget of at least 16 bytes")
    expect run_command("encode long.pgm out -b 99 --force")
      == refusal(1, "long.pgm: a side of it is over 65535 pixels")
    expect run_command("decode photo.pgm out --force")
      == refusal(1, "photo.pgm: it isn't a fractal picture that this version can read")
    expect run_command("decode cut.frac out --force")
      == refusal(1, "cut.frac: it's damaged or incomplete")
    expect run_command("decode flat.frac out -s 99999999999 --force")
      == refusal(1, "flat.frac: at that scale, the picture is too large to hold")
    expect run_command("decode x out --force") == refusal(2, "\"x\": no such file or folder")
    expect run_command("decode out ./out --force")
      == refusal(2, "./out: the output would replace the input, which not even --force allows")
    expect run_command("decode flat.frac nowhere/out").exit_code == 3
    expect read_file("out") == "earlier"
  })
}

test "a file of an unknown version isn't read, even if its checksum is right" with scenarios {
  with_tool(() => {
    expect run_command("decode - -", input: "FC\x03\0\x01\0\x01nr\n\x132")
      == refusal(1, "-: it isn't a fractal picture that this version can read")
  })
}

test "a short PPM is refused" with scenarios {
  with_tool(() => {
    expect run_command("encode - - --budget 99", input: "P6\n2 2\n255\nioICyyioICy")
      == refusal(1, "-: it ends before its last pixel")
  })
}

test "a binary PPM whose header's lines end in CR LF is refused" with scenarios {
  with_tool(() => {
    expect run_command("encode - - --budget 99", input: "P6\r\n2 1\r\n255\r\nioIioI")
      == refusal(1, "-: its header's lines end in CR LF, and a binary PGM or PPM needs just LF")
  })
}

test "a color file whose last layer is damaged or missing writes nothing" with scenarios {
  with_tool(() => {
    expect run_command("encode - two.frac -b 99", input: two_colors) == CommandResult {}
    var file = saved("two.frac")
    if each(true, false) { file[file.size - 6] ^= 1 } else { file.truncate(file.size - 6) }
    write_file("two.frac", file)
    for out in ["-", "new"] {
      expect run_command("decode two.frac {out}")
        == refusal(1, "two.frac: it's damaged or incomplete")
    }

    expect read_file("new") is none
  })
}

// ---- Color ----

test "a PPM with no color gives the file that its PGM does, and --gray changes neither"
    with scenarios {
  with_tool(() => {
    grays = samples.scene(24, 18, 1).pixels
    write_file("photo.ppm", concat(["P6 24 18 255 ", grays.flat_map(gray => List.filled(3, gray))]))
    expect run_command("encode photo.pgm photo.frac -b 99") == CommandResult {}
    for input in ["photo.ppm", "photo.ppm --gray", "photo.pgm --gray"] {
      expect run_command("encode {input} other.frac -b 99 --force") == CommandResult {}
      expect saved("other.frac") == saved("photo.frac")
    }
  })
}

test "a PPM is gray if its samples are equal once they're rounded to 8 bits" with scenarios {
  with_tool(() => {
    write_file("deep.ppm", "P3\n3 1\n1000\n253 255 256  254 254 254  256 253 255\n")
    expect run_command("encode deep.ppm deep.frac --budget 13") == CommandResult {}
    expect run_command("decode deep.frac -") == CommandResult { stdout: "P5\n3 1\n255\nAAA" }
  })
}

test "--gray gives the file that a PGM of the brightness does" with scenarios {
  with_tool(() => {
    write_file("two.ppm", two_colors)
    expect run_command("encode two.ppm gray.frac --budget 13 --gray") == CommandResult {}
    expect run_command("decode gray.frac -") == CommandResult { stdout: "P5\n4 2\n255\niiiiiiii" }
    expect run_command("encode - other.frac -b 13", input: "P5 4 2 255 iiiiiiii")
      == CommandResult {}
    expect saved("other.frac") == saved("gray.frac")
  })
}

test "a color file decodes to a PPM, whatever it's named, and a pixel counts as one"
    with scenarios {
  with_tool(() => {
    write_file("two.ppm", two_colors)
    expect run_command("encode two.ppm two.frac --budget 99") == CommandResult {}
    expect run_command("decode two.frac - --scale 2 --max-pixels 32")
      == CommandResult { stdout: "P6\n8 4\n255\n" + "ioIioIioIioICyyCyyCyyCyy".repeat(4) }
    expect run_command("decode two.frac - --scale 2 --max-pixels 31")
      == over_limit("two.frac", "8 by 4", "32")
    expect run_command("decode two.frac two.pgm") == CommandResult {}
    expect read_file("two.pgm") == "P6\n4 2\n255\n" + "ioIioICyyCyy".repeat(2)
  })
}

test "16 bytes are enough for a color picture" with scenarios {
  with_tool(() => {
    input = "P6\n5 3\n255\n" + "ioICyy".repeat(7) + "ioI"
    expect run_command("encode - least.frac --budget 16", input: input) == CommandResult {}
    expect saved("least.frac").size == 16
  })
}

// ---- Captions ----

fn encode_captioned(input: Str, caption: Str, budget: Int = 1000) -> CommandResult {
  run_command("encode - out --force -b {budget} {shlex.join(["--caption", caption])}", input: input)
}

test "a caption comes back byte for byte" with scenarios {
  with_tool(() => {
    for caption in [" El Malecón,  #2 ", " ", "-Havana-", "--help", "--", "n\u{303} 'a' \\n"] {
      expect encode_captioned(flat_square, caption) == CommandResult {}
      expect run_command("decode out -")
        == CommandResult { stdout: "P5\n# {caption}\n2 2\n255\nAAAA" }
    }
  })
}

test "of two captions, the last is kept, and only it is paid for" with scenarios {
  with_tool(() => {
    both = "--caption Cienfuegos --caption Havana"
    expect run_command("encode - out --budget 20 {both}", input: flat_square) == CommandResult {}
    expect run_command("decode out -") == CommandResult { stdout: "P5\n# Havana\n2 2\n255\nAAAA" }
  })
}

test "an empty caption is the same as none" with scenarios {
  with_tool(() => {
    expect encode_captioned(flat_square, "", 13) == CommandResult {}
    expect run_command("decode out -") == CommandResult { stdout: "P5\n2 2\n255\nAAAA" }
    expect run_command("encode - bare -b 13", input: flat_square) == CommandResult {}
    expect saved("out") == saved("bare")
  })
}

test "the longest caption comes back with a color picture, enlarged and smoothed" with scenarios {
  with_tool(() => {
    caption = "ñ".repeat(100)
    expect encode_captioned("P6\n2 1\n255\nioIioI", caption) == CommandResult {}
    expect run_command("decode out - --scale 2 --smooth")
      == CommandResult { stdout: "P6\n# {caption}\n4 2\n255\n" + "ioI".repeat(8) }
  })
}

test "a bad caption is a wrong command line, whatever the input" with scenarios {
  caption = each<Text>(
    "ñ".repeat(100) + "a",
    "Havana\n1 1",
    "a\tb",
    "\u{85}",
    system.decode_file_name([0xF1]),
  )
  with_tool(() => {
    for input in [flat_square, "not a picture"] {
      expect encode_captioned(input, caption) == refusal(
        2,
        "--caption must be at most 200 bytes of UTF-8, with no control characters (see --help)",
      )
    }

    expect read_file_bytes("out") is none
  })
}

test "a caption isn't cut or dropped to fit the budget" with scenarios {
  with_tool(() => {
    for budget in [0, 13, 19] {
      expect encode_captioned(flat_square, "Havana", budget)
        == refusal(1, "-: it needs a budget of at least 20 bytes")
    }

    expect read_file_bytes("out") is none
    expect encode_captioned(flat_square, "Havana", 20) == CommandResult {}
    expect saved("out").size == 20
  })
}

test "a file's caption becomes a comment, unless it's one that could change the header"
    with scenarios {
  with_tool(() => {
    dot: [u8] = [0, 1, 0, 1, 0b111_01000, 0b001_00000]
    expect run_command("decode - -", input: with_checksum(concat(["FC\x04\x05a 9 9", dot])))
      == CommandResult { stdout: "P5\n# a 9 9\n1 1\n255\nA" }
    expect run_command("decode - -", input: with_checksum(concat(["FC\x04\x05a\n9 9", dot])))
      == refusal(1, "-: it's damaged or incomplete")
  })
}

// ---- The limit on pixels ----

// These 13 bytes describe a huge picture. With a bit of its width changed, they're damaged.
const huge = "FC\x01~w~wCpa14w"
const damaged = "FC\x01}w~wCpa14w"

test "exactly --max-pixels are allowed, after --scale, with or without --smooth" with scenarios {
  decode = each("decode flat.frac -", "decode flat.frac - --smooth")
  with_tool(() => {
    write_file("flat.pgm", "P2\n3 2\n255\n65 65 65\n65 65 65\n")
    expect run_command("encode flat.pgm flat.frac --budget 13") == CommandResult {}

    for limit in [6, 7, 250_000_001, Int.max_value()] {
      expect run_command("{decode} --max-pixels {limit}")
        == CommandResult { stdout: "P5\n3 2\n255\nAAAAAA" }
    }

    expect run_command("{decode} --max-pixels 1") == over_limit("flat.frac", "3 by 2", "6")
    expect run_command("{decode} --scale 2 --max-pixels 24")
      == CommandResult { stdout: "P5\n6 4\n255\n" + "A".repeat(24) }
    expect run_command("{decode} --scale 2 --max-pixels 23")
      == over_limit("flat.frac", "6 by 4", "24")
    expect run_command("{decode} --scale 6455")
      == over_limit("flat.frac", "19365 by 12910", "250002150")
  })
}

test "a picture over the limit writes nothing, wherever it's from or to" with scenarios {
  (input, out) = (each("sent.frac", "-"), each("out", "new", "-"))
  with_tool(() => {
    write_file("sent.frac", huge)
    write_file("out", "earlier")
    expect run_command("decode {input} {out} --force", input: huge)
      == over_limit(input, "32375 by 32375", "1048140625")
    expect read_file("out") == "earlier" and read_file("new") is none
  })
}

test "a damaged file is reported as damaged, whatever size it seems to describe" with scenarios {
  options = each("", "--max-pixels 1", "--scale 99999999999")
  with_tool(() => {
    write_file("sent.frac", damaged)

    // This has the right checksum, but its squares are missing.
    body = concat(["FC\x01", [255, 255, 255, 255, 255]])
    write_file("forged.frac", with_checksum(body))

    for name in ["sent.frac", "forged.frac"] {
      expect run_command("decode {name} - {options}")
        == refusal(1, "{name}: it's damaged or incomplete")
    }
  })
}

test "a higher limit is suggested up to 2^46 pixels, and no further" with scenarios {
  with_tool(() => {
    expect run_command("encode - dot.frac -b 13", input: "P5 1 1 255 a") == CommandResult {}
    expect run_command("decode dot.frac - -s {1 << 23} --max-pixels {(1 << 46) - 1}")
      == over_limit("dot.frac", "8388608 by 8388608", "70368744177664")
    for options in ["", "--max-pixels 1", "--max-pixels {Int.max_value()}"] {
      expect run_command("decode dot.frac - -s {(1 << 23) + 1} {options}")
        == refusal(1, "dot.frac: at that scale, the picture is too large to hold")
    }
  })
}

test "the limit of 2^46 counts the pixels, and not just the scale" with scenarios {
  with_tool(() => {
    expect run_command("encode - out -b 13", input: flat_square) == CommandResult {}
    expect run_command("decode out - --scale {(1 << 22) + 1} --max-pixels {Int.max_value()}")
      == refusal(1, "out: at that scale, the picture is too large to hold")
  })
}

// ---- The output ----

test "a photograph that's named as the output by a slip is kept" with scenarios {
  slip = each("encode flat.pgm b.pgm -b 99", "encode - b.pgm -b 99", "decode flat.frac b.pgm")
  with_tool(() => {
    write_file("b.pgm", flat_square)
    expect run_command("encode flat.pgm flat.frac -b 99") == CommandResult {}
    result = run_command(slip, input: flat_square)
    expect read_file("b.pgm") == flat_square
    expect result == refusal(2, "b.pgm: it already exists; to replace it, pass --force")
  })
}

test "an output is refused before the input is looked at" with scenarios {
  command = each("encode -b 0", "decode")
  with_tool(() => {
    write_file("out", "\n")
    expect run_command("{command} - out", input: "neither a picture nor a fractal file")
      == refusal(2, "out: it already exists; to replace it, pass --force")
  })
}

test "an empty file is replaced, and with --force so is any other" with scenarios {
  (earlier, option) = each(("", ""), ("", "--force"), ("earlier", "--force"))
  with_tool(() => {
    for name in ["out.frac", "back.pgm"] { write_file(name, earlier) }
    expect run_command("encode {option} - out.frac -b 1.5k", input: flat_square) == CommandResult {}
    expect run_command("decode out.frac back.pgm {option}") == CommandResult {}
    expect read_file("back.pgm") == "P5\n2 2\n255\nAAAA"
  })
}

test "an output whose name is too long exits with 3" with scenarios {
  with_tool(() => {
    expect run_command("encode flat.pgm {"a".repeat(300)} -b 99").exit_code == 3
  })
}

test "a path that can't be used exits with 2 as the input, and 3 as the output" with scenarios {
  path = each<Text>("nowhere/x", "flat.pgm/x", ".", "private", "a".repeat(300))
  (command, input) = each(("encode -b 99", "flat.pgm"), ("decode", "flat.frac"))
  with_tool(() => {
    expect run_command("encode flat.pgm flat.frac -b 99") == CommandResult {}
    main_host().edit_disk(disk => disk.denied.push("private"))
    expect run_command("{command} {path} out").exit_code == 2
    expect run_command("{command} {input} {path}").exit_code == 3
  })
}

test "whatever fails, the output is the old one or the new one" with scenarios {
  with_tool(() => {
    write_file("out", "earlier")
    check_all_or_nothing("encode flat.pgm out -b 99 --force")
  })
}
