// Shows and hides a link's underline a little at a time, as the pointer comes and goes.

part of underlines

// A link's underline on one frame's pixels. It keeps what's under the part that's showing.
pub type Hover {
  link: Link,
  frame: Frame,
  // The positions on the link's track that are showing.
  shown: Interval,
  // There's one for each line.
  backdrops: List<Backdrop>,
}

// Returns a hover at the progress 0, for the pixels that `frame` describes.
pub fn Hover.new(take link: Link, frame: Frame) -> Hover {
  backdrops = link.lines.map(line => Backdrop(line.sheet, frame))
  Hover { shown: link.track.shown_at(0.0), link, frame, backdrops }
}

// Takes the hover to `progress`, which may be higher or lower than the last, so pass the same
// pixels each time. They end up as if the link had been drawn on them once, at this progress. If
// the page has been repainted, step a new Hover instead.
//
// Returns rectangles of the page, in track order, that hold every pixel that has changed. There's
// one for each line and side of the anchor where part of a piece was shown or hidden. It has the
// rows of the line's box, and is cut to the frame, or left out if none of it is inside.
//
// Fails with ShortBuffer as `Link.draw` does, and then changes nothing.
pub fn Hover.step(edit self, edit pixels: [u32], progress: Progress) -> List<Rectangle>
    fails ShortBuffer {
  frames.check_buffer(@frame, pixels.size)
  shown = @link.track.shown_at(progress)
  (earlier, later) = tracks.changes(@shown, shown)
  var changed = List<Rectangle>()
  @link.apply(earlier, edit @backdrops, edit pixels, @frame, edit changed)
  @link.apply(later, edit @backdrops, edit pixels, @frame, edit changed)
  @shown = shown
  changed
}

// Shows or hides each line's share of the change, and adds its rectangle to `changed`.
fn Link.apply(
  self,
  change: Change,
  edit backdrops: [Backdrop],
  edit pixels: [u32],
  frame: Frame,
  edit changed: List<Rectangle>,
) {
  // Going by position skips the lines that have no piece, however many there are.
  var position = change.positions.start
  while position < change.positions.end {
    index = @track.leg_at(position)
    leg = @track.legs[index]
    sheet = @lines[index].sheet
    window = leg.window(change.positions)
    if change.shows {
      backdrops[index].save(sheet, pixels, frame, window)
      sheet.paint(edit pixels, frame, window)
    } else {
      backdrops[index].restore(sheet, edit pixels, frame, window)
    }

    part = Rectangle { columns: sheet.extent(window), rows: @boxes[index].rows }.cut_to(frame)
    if not part.is_empty() { changed.push(part) }
    position = leg.positions.end
  }
}
