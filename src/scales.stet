// How far a picture may be enlarged. Even a tiny file can describe a huge picture, so the decoder
// checks its pixels against the user's limit, and against its own, before it takes any memory.
must not panic

import ./squares { Frame, max_side }

pub type Scale = Int where it >= 1

// The enlarged picture has more pixels than a list can hold.
pub type TooLargeToHold {}

// The most pixels that the user lets the decoder make.
pub type PixelLimit = Int where it >= 1

// The enlarged picture would have this size, which a higher limit would allow.
pub data OverLimit { width: Extent, height: Extent }

pub const most_pixels = 1 << 46

// At any larger scale, even one pixel would be too large.
const most_zoom = 1 << 23

// A scale that has been accepted, and a distance in a picture at that scale.
pub type Zoom = Int where 1 <= it <= most_zoom
pub type Extent = Int where 0 <= it <= most_zoom * max_side

pub spec fn pixels_at(frame: Frame, scale: Int) -> Int {
  scale * frame.width * (scale * frame.height)
}

// Refuses a scale at which the picture would have too many pixels.
pub fn accept_scale(frame: Frame, wanted: Scale, max_pixels: PixelLimit) -> Zoom {
  claim never allocates
  claim if pixels_at(frame, wanted) > most_pixels {
    fails TooLargeToHold
  } else if pixels_at(frame, wanted) > max_pixels {
    fails OverLimit(size)
      and size.width == wanted * frame.width
      and size.height == wanted * frame.height
  } else {
    succeeds and result == wanted
  }

  scale = Zoom.of(wanted) else fail TooLargeToHold {}
  (width, height) = (scale * frame.width, scale * frame.height)
  if width > most_pixels / height { fail TooLargeToHold {} }
  if width * height > max_pixels { fail OverLimit { width, height } }
  scale
}
