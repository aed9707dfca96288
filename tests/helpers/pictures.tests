// Draws a line, and shows its pixels as text.

import underlines { Frame, Underline }

pub const white: u32 = 0xffff_ffff

// Returns a page with nothing on it, which is transparent unless it's given a color.
pub fn blank(frame: Frame, color: u32 = 0) -> List<u32> { List.filled(frame.buffer_size(), color) }

// Draws the line on a transparent background.
pub fn drawn(line: Underline, frame: Frame) -> List<u32> {
  var pixels = blank(frame)
  line.draw(edit pixels, frame)
  pixels
}

// Draws the line, and wipes out all but the columns from `start` up to `end`.
pub fn cropped(line: Underline, frame: Frame, start: Int, end: Int) -> List<u32> {
  var pixels = drawn(line, frame)
  for at, edit pixel in pixels {
    if not (start <= frame.left + at % frame.stride < end) { pixel = 0 }
  }

  pixels
}

// Shows each pixel's alpha as a digit from 1 to 9, with . for none and # for full.
pub fn sketch(pixels: [u32], frame: Frame) -> Text {
  pixels.chunks(frame.stride).map(row => row.map(pixel => shade(pixel >> 24)).join("")).join("\n")
}

pub fn picture(line: Underline, frame: Frame) -> Text { sketch(drawn(line, frame), frame) }

fn shade(alpha: u32) -> Text {
  if alpha == 0 { "." } else if alpha == 255 { "#" } else { "{1 + alpha * 9 / 255}" }
}
