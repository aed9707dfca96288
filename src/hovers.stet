// Shows and hides a link's underline a little at a time, as the pointer comes and goes.

part of underlines

// A link's underline on one frame's pixels. It keeps what's under the part that's showing.
pub type Hover {
  link: Link,
  frame: Frame,
  // The positions on the link's track that are showing.
  shown: Interval,
  // There's one for each line.
  backdrops: List<Backdrop>,
}
  claim @link.track.growth.can_show(@shown)

// Says whether this is a hover of `link` in `frame`, and `pixels` is what it's showing over
// `backdrop`.
pub spec fn Hover.has_shown(
  self,
  link: Link,
  backdrop: [u32],
  pixels: [u32],
  frame: Frame,
) -> Bool {
  @link == link
    and @frame == frame
    and backdrop.size == pixels.size
    and every at, pixel in pixels { @is_showing(at, backdrop[at], pixel) }
}

// Says whether the pixel is what shows of the link over `backdrop`, and the hover could go back to
// that.
spec fn Hover.is_showing(self, at: Int, backdrop: u32, pixel: u32) -> Bool {
  pixel == @link.painted(@shown, @frame, at, backdrop)
    and if @link.shows(@shown, @frame, at) { @link.saved(@backdrops, @frame, at) == backdrop }
}

// Returns a hover at the progress 0, for the pixels that `frame` describes.
pub fn Hover.new(take link: Link, frame: Frame) -> Hover {
  backdrops = link.lines.map(line => Backdrop(line.sheet, frame))
  Hover { shown: link.track.growth.shown_at(0.0), link, frame, backdrops }
}

// Takes the hover to `progress`, which may be higher or lower than the last, so pass the same
// pixels each time. They end up as if the link had been drawn on them once, at this progress. If
// the page has been repainted, step a new Hover instead.
//
// Returns rectangles of the page, in track order, that hold every pixel that has changed. There's
// one for each line and side of the anchor where part of a piece was shown or hidden. It has the
// rows of the line's box, and is cut to the frame, or left out if none of it is inside.
//
// Fails with ShortBuffer as `Link.draw` does, and then changes nothing.
pub fn Hover.step(edit self, edit pixels: [u32], progress: Progress) -> List<Rectangle>
    fails ShortBuffer {
  claim fails == (pixels.size < @frame.buffer_size())
  claim if fails { pixels == old pixels and self == old self }
  claim @link == old @link
    and @frame == old @frame
    and @link.accounts_for(old pixels, pixels, @frame)
  claim if succeeds { @shown == @link.track.growth.shown_at(progress) }
  claim if succeeds { @link.has_reported(old pixels, pixels, @frame, result) }

  // Whatever the caller has done to the page, a step only paints what it shows, and only puts back
  // the pixels that it hides and had left a mark on.
  claim if succeeds {
    every at, pixel in pixels {
      (was_shown, is_shown) = (@link.shows(old @shown, @frame, at), @link.shows(@shown, @frame, at))
      (was_saved, saved) =
        (@link.saved(old @backdrops, @frame, at), @link.saved(@backdrops, @frame, at))
      if is_shown and not was_shown {
        pixel == @link.over(@frame, at, (old pixels)[at]) and saved == (old pixels)[at]
      } else if was_shown and not is_shown and @link.over(@frame, at, 0) != 0 {
        was_saved == pixel
      } else {
        pixel == (old pixels)[at] and if is_shown { saved == was_saved }
      }
    }
  }

  // So the page goes from one draw of the link to another.
  claim if succeeds {
    every at, pixel in pixels {
      every backdrop: u32 {
        if (old self).is_showing(at, backdrop, (old pixels)[at]) {
          @is_showing(at, backdrop, pixel)
        }
      }
    }
  }

  proof only_marks_change_pixels(@link, @frame)
  frames.check_buffer(@frame, pixels.size)
  shown = @link.track.growth.shown_at(progress)
  (earlier, later) = tracks.changes(@shown, shown)
  var changed = List<Rectangle>()
  @link.apply(earlier, edit @backdrops, edit pixels, @frame, edit changed)
  @link.apply(later, edit @backdrops, edit pixels, @frame, edit changed)
  @shown = shown
  changed
}

// Shows or hides each line's share of the change, and adds its rectangle to `changed`.
fn Link.apply(
  self,
  change: Change,
  edit backdrops: [Backdrop],
  edit pixels: [u32],
  frame: Frame,
  edit changed: List<Rectangle>,
) {
  proved require change.positions.start >= 0
  claim @has_reported(old pixels, pixels, frame, changed), (old changed).is_prefix_of(changed)
  claim @has_applied(
    change.positions,
    change.shows,
    frame,
    old backdrops,
    backdrops,
    old pixels,
    pixels,
  )

  // Going by position skips the lines that have no piece, however many there are.
  var position = change.positions.start
  while position < change.positions.end {
    invariant position >= change.positions.start
    invariant position == change.positions.start
      or every leg in @track.legs { not (leg.positions.start < position < leg.positions.end) }
    invariant @has_reported(old pixels, pixels, frame, changed), (old changed).is_prefix_of(changed)
    invariant @has_applied(
      Interval(change.positions.start, min(position, change.positions.end)),
      change.shows,
      frame,
      old backdrops,
      backdrops,
      old pixels,
      pixels,
    )

    index = @track.leg_at(position)
    leg = @track.legs[index]
    sheet = @lines[index].sheet
    window = leg.window(change.positions)
    proof line_paints_its_box(self, index, change.positions, window, frame)
    if change.shows {
      backdrops[index].save(sheet, pixels, frame, window)
      sheet.paint(edit pixels, frame, window)
    } else {
      backdrops[index].restore(sheet, edit pixels, frame, window)
    }

    part = Rectangle { columns: sheet.extent(window), rows: @boxes[index].rows }.cut_to(frame)
    if not part.is_empty() { changed.push(part) }
    position = leg.positions.end
  }
}
