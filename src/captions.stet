// The line of text that travels with a picture.
must not panic

pub const max_caption_size = 200

// An empty caption is the same as none.
pub type Caption = Text
  where it.size <= max_caption_size and not it.chars.any(char => is_control(char))

fn is_control(char: Char) -> Bool { Int(char) is 0..=0x1F | 0x7F..=0x9F }

// The command line and the file's reader both go by this, so they refuse the same captions.
pub fn parse(bytes: [u8]) -> Caption? {
  claim if result is some(caption) { caption.bytes == bytes }
  claim every caption: Caption {
    if caption.bytes == bytes { result == caption }
  }

  Caption.of(try bytes.utf8())
}
