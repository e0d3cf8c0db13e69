// The command. This is the only module that reads or writes anything.
import cli
import cores
import io
import system
import ./budgets { Budget }
import ./captions { Caption, max_caption_size }
import ./colors
import ./decoder
import ./encoder
import ./fractal_file
import ./pnm
import ./plan
import ./scales { OverLimit, PixelLimit, Scale, TooLargeToHold }
import ./search { Effort }
import ./squares { max_side }

// Without --force, a named output is only written if it was seen not to be a regular file with
// anything in it. The program has no other way to change a file.
claim before io.save_or_print(out, _) {
  if out is some(path) {
    any cli.read<Command>(_, _, _, _, _) returned command { command.is_forced() }
      or any io.stat(seen) returned found {
        identical(seen, path) and not (found is some(file) and file.kind is :file and file.size > 0)
      }
  }
}

claim never uses files except [files.read, io.save_or_print]

// Codes gray or color photographs as shrunken copies of their own parts. A file named - is standard
// input or output. An output file that has anything in it is only replaced with --force.
type Command =
  // code a PGM or PPM, in color or --gray, with any --caption
  | encode(photo: cli.FileOrDash, out: cli.FileOrDash, Encode)
  | decode(file: cli.FileOrDash, out: cli.FileOrDash, Decode)  // make a PGM, or a PPM if in color

data Encode {
  budget: Budget,         // the most that the file may take, such as 5000, 8k or 8KiB
  effort: Effort = 5,     // how hard to search
  gray: Bool,             // leave out the color, and spend everything on brightness
  caption: cli.AnyText?,  // a line of up to 200 bytes to keep in the file, out of its budget
  force: Bool,            // replace the output, even if it has something in it
}

data Decode {
  scale: Scale = 1,                      // enlarge the picture this many times
  smooth: Bool,                          // soften the seams between squares
  max_pixels: PixelLimit = 250_000_000,  // refuse to make more pixels than this
  force: Bool,                           // replace the output, even if it has something in it
}

spec fn Command.is_forced(self) -> Bool {
  match self {
    :encode(_, _, options) => options.force
    :decode(_, _, options) => options.force
  }
}

Command is cli.Cli

Encode is cli.Cli {
  budget as "-b --budget BYTES", effort as "-e --effort", caption as "--caption TEXT"
}

Decode is cli.Cli { scale as "-s --scale" }

data Failure { exit_code: u8, message: Text }

fn refused(input: cli.FileOrDash, reason: Str) -> Failure {
  Failure { exit_code: 1, message: "{input.text()}: {reason}" }
}

fn protected(out: cli.FileOrDash, reason: Str) -> Failure {
  Failure { exit_code: 2, message: "{out.text()}: {reason}" }
}

fn unreadable(error: io.Error) -> Failure { Failure { exit_code: 2, message: "{error}" } }

fn unwritable(error: io.Error) -> Failure { Failure { exit_code: 3, message: "{error}" } }

// An argument that isn't UTF-8 arrives escaped, so this goes by the bytes that were typed.
fn caption_of(options: Encode) -> Caption {
  claim if succeeds and options.caption is some(given) {
    result.bytes == system.raw_name_bytes(given.text())
  }

  argument = options.caption else return ""
  captions.parse(system.raw_name_bytes(argument.text())) else fail Failure {
    exit_code: 2,
    message: "--caption must be at most {max_caption_size} bytes of UTF-8, with no control "
      + "characters (see --help)",
  }
}

fn encode_file(input: cli.FileOrDash, out: cli.FileOrDash, options: Encode) {
  // Nothing is written unless the picture was coded with the user's caption and budget.
  claim before write_output(_, _) {
    any encoder.encode(_, budget, _, kept) returned _ {
      budget == options.budget.bytes and caption_of(options) returns given and kept == given
    }
  }

  caption = caption_of(options)
  check_output(input, out, options.force)
  bytes = read_input(input)
  image = pnm.parse(bytes) catch problem { fail refused(input, problem.message) }
  _ = take bytes
  layers = colors.layers_of(image, options.gray)
  file = encoder.encode(layers, options.budget.bytes, options.effort, caption) catch e {
    fail refused(input, match e {
      encoder.SideTooLong(_) => "a side of it is over {max_side} pixels"
      plan.BudgetTooSmall(small) => "it needs a budget of at least {small.needed} bytes"
    })
  }

  write_output(out, add => add(file))
}

fn decode_file(input: cli.FileOrDash, out: cli.FileOrDash, options: Decode) {
  // Nothing is written unless decoding succeeded, and no picture over the user's limit is.
  claim before write_output(_, _) { decoder.decode returned _ }
  claim before decoder.Decoded.hand_over(sent, _, _) {
    sent.width * sent.height <= options.max_pixels
  }

  claim before pnm.header(_, _, _, shown) {
    last fractal_file.read returned sent and sent.caption == shown
  }

  cores.use_huge_pages()  // The sources are scattered all over the picture.
  check_output(input, out, options.force)
  bytes = read_input(input)
  coded = fractal_file.read(bytes) catch problem { fail refused(input, problem.message) }
  caption = copy coded.caption
  decoded = decoder.decode(coded, options.scale, options.max_pixels) catch e {
    fail refused(input, match e {
      TooLargeToHold(_) => "at that scale, the picture is too large to hold"
      OverLimit(size) => "the picture would be {size.width} by {size.height}, which is over the "
        + "limit; to allow it, pass --max-pixels {size.width * size.height}"
    })
  }

  write_output(out, add => {
    add(pnm.header(decoded.width, decoded.height, decoded.is_color(), caption))
    decoded.hand_over(options.smooth, add)
  })
}

// This comes before the input is read, as a pipe can take any time. Coding loses detail, so not
// even --force lets the output replace the input.
fn check_output(input: cli.FileOrDash, out: cli.FileOrDash, is_forced: Bool) {
  if is_one_file(input, out) {
    fail protected(out, "the output would replace the input, which not even --force allows")
  }

  if not is_forced and has_contents(out) {
    fail protected(out, "it already exists; to replace it, pass --force")
  }
}

fn has_contents(out: cli.FileOrDash) -> Bool {
  path = out.path() else return false
  found = io.stat(path) catch e { fail unwritable(e) }
  found is some(file) and file.kind is :file and file.size > 0
}

// A dash may have been redirected to a file. A terminal or a socket can be both the input and the
// output, since writing to it replaces nothing.
fn is_one_file(input: cli.FileOrDash, out: cli.FileOrDash) -> Bool {
  from = io.stat(input.path() else "/dev/stdin") catch e { fail unreadable(e) }
  to = io.stat(out.path() else "/dev/stdout") catch e { fail unwritable(e) }
  from is some(a) and to is some(b) and a.is_same_file(b) and a.kind is not :char_device | :socket
}

fn read_input(input: cli.FileOrDash) -> List<u8> {
  io.reader_or_stdin(input.path()).read_all() catch e { fail unreadable(e) }
}

fn write_output(out: cli.FileOrDash, fill: fn(fn([u8]) fails io.Error) fails io.Error) {
  io.save_or_print(out.path(), fill) catch e { fail unwritable(e) }
}

fn main() -> u8 {
  command = cli.read<Command>("fractal") catch e { return cli.report(e) }
  match command {
    :encode(photo, out, options) => encode_file(photo, out, options)
    :decode(file, out, options) => decode_file(file, out, options)
  } catch failure {
    return io.report(failure.exit_code, "fractal: {system.unquoted_line(failure.message)}")
  }

  0
}
