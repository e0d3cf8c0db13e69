// The line of text that travels with a picture.
must not panic

pub const max_caption_size = 200

// An empty caption is the same as none.
pub type Caption = Text
  where it.size <= max_caption_size and not it.chars.any(char => is_control(char))

fn is_control(char: Char) -> Bool { Int(char) is 0..=0x1F | 0x7F..=0x9F }

// The command line and the file's reader both go by this, so they refuse the same captions.
pub fn parse(bytes: [u8]) -> Caption? {
  claim (result is not none)
    == (bytes.size <= 200
      and bytes.utf8() is some(text)
      and every char in text.chars { 32 <= Int(char) < 127 or Int(char) >= 160 })

  claim if result is some(caption) { caption.bytes == bytes }
  claim every caption: Caption {
    if caption.bytes == bytes { result == caption }
  }

  Caption.of(try bytes.utf8())
}

// No caption can end the comment that holds it, and so pass for a picture's size or pixels.
pub proof fn stays_on_its_line(caption: Caption, at: Size) {
  require at < caption.size
  claim caption.bytes[at] is not '\n' | '\r'

  // An ASCII byte starts a character, so the caption can be cut there.
  if caption.bytes[at] < 128 { utf8_chars_join(caption.bytes[..at], caption.bytes[at..]) }
}
