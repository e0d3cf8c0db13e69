// Writes and reads numbers that are a few bits wide, highest bit first. It's like cursor/bits, but
// its claims say what a stream holds, so that a format can be proved to read back.
must not panic

import cursor/bits { bit_at, number_at }

pub type Width = Int where 0 <= it <= 32

// Whether the `width` bits from bit `at` on are in the stream, and spell `value`.
pub spec fn holds(stream: [u8], at: Int, width: Int, value: Int) -> Bool {
  at + width <= 8 * stream.size and number_at(stream, at, width) == value
}

// Whether nothing is left from bit `at` on, but zeros up to a whole byte.
pub spec fn ends_at(stream: [u8], at: Int) -> Bool {
  0 <= 8 * stream.size - at < 8 and number_at(stream, at, 8 * stream.size - at) == 0
}

// `word` has the last `pending` bits, which don't fill a byte yet.
pub type Output { bytes: List<u8>, word: u8, pending: Size } where pending < 8
  claim @word < 1 << @pending

pub fn Output.new() -> Output {
  claim result.bit_count() == 0

  Output { bytes: [], word: 0, pending: 0 }
}

pub spec fn Output.bit_count(self) -> Int { 8 * @bytes.size + @pending }

// Whether the stream starts with what has been written.
pub spec fn Output.begins(self, stream: [u8]) -> Bool {
  starts_with(stream, @bytes, @word, @pending)
}

spec fn starts_with(stream: [u8], bytes: [u8], word: Int, pending: Int) -> Bool {
  bytes.is_prefix_of(stream) and holds(stream, 8 * bytes.size, pending, word)
}

pub fn Output.put(edit self, value: Size, width: Width) {
  require value < 1 << width
  claim @bit_count() == (old self).bit_count() + width
  claim every stream: List<u8> {
    if @begins(stream) {
      (old self).begins(stream) and holds(stream, (old self).bit_count(), width, value)
    }
  }

  var word = (Int(@word) << width) + value, pending = @pending + width
  spec (first_bytes, first_word, first_pending) = (@bytes, word, pending)
  proof join_fits(@word, @pending, value, width)
  prove every stream: List<u8> {
    if starts_with(stream, first_bytes, first_word, first_pending) {
      (old self).begins(stream) and holds(stream, (old self).bit_count(), width, value)
    }
  } by {
    number_splits(stream, 8 * @bytes.size, @pending, width, @word, value)
  }

  while pending >= 8 {
    invariant 0 <= pending < 40 and 0 <= word < 1 << pending

    // Moving a byte out of the word doesn't change what has been written.
    invariant every stream: List<u8> {
      if starts_with(stream, @bytes, word, pending) {
        starts_with(stream, first_bytes, first_word, first_pending)
      }
    }

    pending -= 8
    (byte, rest) = (u8(word >> pending), word & ((1 << pending) - 1))
    prove every stream: List<u8> {
      if starts_with(stream, @bytes + [byte], rest, pending) {
        starts_with(stream, @bytes, word, pending + 8)
      }
    } by {
      byte_is_number(stream, @bytes.size)
      number_joins(stream, 8 * @bytes.size, 8, pending)
    }

    @bytes.push(byte)
    word = rest
  }

  (@word, @pending) = (u8(word), pending)
}

// Fills the last byte with zeros.
pub fn Output.finish(take self) -> List<u8> {
  claim result.size == ((old self).bit_count() + 7) / 8
  claim (old self).begins(result) and ends_at(result, (old self).bit_count())

  @put(0, (8 - @pending) % 8)
  take @bytes
}

pub type Input { pub readonly stream: [u8], pub readonly at: Size } where at <= 8 * stream.size

pub type CutShort {}

pub fn Input.new(stream: [u8]) -> Input {
  claim result.stream == stream and result.at == 0

  Input { stream, at: 0 }
}

pub inline fn Input.next(edit self, width: Width) -> Size {
  claim @stream == old @stream
  claim succeeds == (old @at + width <= 8 * @stream.size)
  claim if succeeds {
    @at == old @at + width and result < 1 << width and holds(@stream, old @at, width, result)
  }

  var reader = bits.reader(@stream)
  reader.skip(@at) catch _ { fail CutShort {} }
  value = reader.unsigned(width) catch _ { fail CutShort {} }
  @at += width
  value
}

pub fn Input.is_finished(self) -> Bool {
  claim result == ends_at(@stream, @at)

  var rest = copy self
  left = 8 * @stream.size - @at
  left < 8 and (rest.next(left) catch _ { never }) == 0
}

proof fn join_fits(high: u8, high_width: Int, low: Size, width: Width) {
  require 0 <= high_width < 8, high < 1 << high_width, low < 1 << width
  claim (Int(high) << width) + low < 1 << (high_width + width)
}

proof fn number_fits(stream: [u8], at: Int, width: Int) {
  require width >= 0
  claim number_at(stream, at, width) < 1 << width
}

proof fn number_joins(stream: [u8], at: Int, first: Int, second: Int) {
  require first >= 0, second >= 0
  claim number_at(stream, at, first + second)
    == (number_at(stream, at, first) << second) + number_at(stream, at + first, second)

  if second > 0 { number_joins(stream, at, first, second - 1) }
}

proof fn number_splits(stream: [u8], at: Int, first: Int, second: Int, high: Int, low: Int) {
  require first >= 0, second >= 0, 0 <= low < 1 << second
  require number_at(stream, at, first + second) == (high << second) + low
  claim number_at(stream, at, first) == high and number_at(stream, at + first, second) == low

  number_joins(stream, at, first, second)
  number_fits(stream, at + first, second)
}

proof fn byte_is_number(stream: [u8], index: Int) {
  require 0 <= index < stream.size
  claim number_at(stream, 8 * index, 8) == stream[index]
}
