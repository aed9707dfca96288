// Draws a line, and shows its pixels as text.

import underlines { Frame, Underline }

// Draws the line on a transparent background.
pub fn drawn(line: Underline, frame: Frame) -> List<u32> {
  var pixels = List.filled(frame.buffer_size(), u32(0))
  line.draw(edit pixels, frame)
  pixels
}

// Shows each pixel's alpha as a digit from 1 to 9, with . for none and # for full.
pub fn sketch(pixels: [u32], frame: Frame) -> Text {
  pixels.chunks(frame.stride).map(row => row.map(pixel => shade(pixel >> 24)).join("")).join("\n")
}

pub fn picture(line: Underline, frame: Frame) -> Text { sketch(drawn(line, frame), frame) }

fn shade(alpha: u32) -> Text {
  if alpha == 0 { "." } else if alpha == 255 { "#" } else { "{1 + alpha * 9 / 255}" }
}
