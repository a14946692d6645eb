// All the rays from some paper to the sun, and where they can meet a curled cutout. Places are
// measured in cells, as `Cutout.locate` does, and heights in millimeters above the paper.

import ./curl { Curl, Tier }
import ./floats { greater, lesser }
import ./grid { Point, Window }
import ./surface { Surface }

// Its middle starts at `start` and goes `slope` cells for each millimeter of height. Along each
// axis, it starts `reach` each way from that middle, and widens by `spread` for each millimeter.
pub data Beam { start: Point, slope: Point, reach: Point, spread: Point }

// Some heights.
pub data Span { low_mm: F64, high_mm: F64 }

pub inline fn Span.is_empty(self) -> Bool { not @low_mm <= @high_mm }

pub inline fn Span.joined(self, other: Span) -> Span {
  Span { low_mm: lesser(@low_mm, other.low_mm), high_mm: greater(@high_mm, other.high_mm) }
}

pub inline fn Span.within(self, other: Span) -> Span {
  Span { low_mm: greater(@low_mm, other.low_mm), high_mm: lesser(@high_mm, other.high_mm) }
}

pub inline fn Span.widened(self, mm: F64) -> Span {
  Span { low_mm: @low_mm - mm, high_mm: @high_mm + mm }
}

// The heights at which `factor` times the height is at most `limit`.
pub inline fn Span.cut(self, factor: F64, limit: F64) -> Span {
  if factor > 0.0 {
    return Span { ..self, high_mm: lesser(@high_mm, limit / factor) }
  }

  if factor < 0.0 {
    return Span { ..self, low_mm: greater(@low_mm, limit / factor) }
  }

  if limit >= 0.0 { self } else { Span { low_mm: 1.0, high_mm: 0.0 } }
}

// The heights at which some of the beam is over the cells.
inline fn Beam.over(self, cells: Window, span: Span) -> Span {
  span
    .cut(@slope.x - @spread.x, F64(cells.right) - @start.x + @reach.x)
    .cut(-@slope.x - @spread.x, @start.x + @reach.x - F64(cells.left))
    .cut(@slope.y - @spread.y, F64(cells.bottom) - @start.y + @reach.y)
    .cut(-@slope.y - @spread.y, @start.y + @reach.y - F64(cells.top))
}

// The top left and bottom right corners of all that the beam is over within a span.
pub inline fn Beam.bounds(self, span: Span) -> (Point, Point) {
  (left, right) = (@slope.minus(@spread), @slope.plus(@spread))
  near = Point {
    x: lesser(left.x * span.low_mm, left.x * span.high_mm),
    y: lesser(left.y * span.low_mm, left.y * span.high_mm),
  }

  far = Point {
    x: greater(right.x * span.low_mm, right.x * span.high_mm),
    y: greater(right.y * span.low_mm, right.y * span.high_mm),
  }

  (@start.minus(@reach).plus(near), @start.plus(@reach).plus(far))
}

pub fn Beam.width_at(self, height_mm: F64) -> F64 {
  2.0 * greater(@reach.x + @spread.x * height_mm, @reach.y + @spread.y * height_mm)
}

// The block that has the cell (x, y), and the heights at which a beam may meet it.
pub data Meeting { x: Size, y: Size, span: Span }

// The blocks of one tier that may dim a beam.
pub type Search { tier: Tier, pub readonly meetings: List<Meeting>, spare: List<Meeting> }

pub spec fn Search.is_of(self, curl: Curl) -> Bool {
  @tier <= curl.top_tier() and are_on(@meetings, curl)
}

spec fn are_on(meetings: [Meeting], curl: Curl) -> Bool {
  every meeting in meetings {
    meeting.x < curl.cells().width and meeting.y < curl.cells().height
  }
}

// Begins with the whole surface.
pub fn Search.new(surface: Surface) -> Search {
  claim result.is_of(surface.curl)

  span = Span { low_mm: 0.0, high_mm: F64.infinity() }
  Search { tier: surface.curl.top_tier(), meetings: [Meeting { x: 0, y: 0, span }], spare: [] }
}

// Carries on from the search for a beam that has this one in it, until the blocks are about as wide
// as this one.
pub fn Search.narrow(edit self, wider: Search, beam: Beam, surface: Surface) {
  proved require wider.is_of(surface.curl)

  claim @is_of(surface.curl)

  @tier = wider.tier
  @meetings.clear()
  for meeting in wider.meetings {
    add_if_met(edit @meetings, beam, surface, @tier, meeting.x, meeting.y)
  }

  while @tier > 0
      and @span() is some(span)
      and F64(1 << @tier) > 2.0 * beam.width_at(span.high_mm) {
    invariant @is_of(surface.curl)
    decreases @tier

    swap(edit @meetings, edit @spare)
    @meetings.clear()
    for meeting in @spare {
      cells = surface.curl.extent(@tier, meeting.x, meeting.y)
      for y in cells.top..cells.bottom by 1 << (@tier - 1) {
        for x in cells.left..cells.right by 1 << (@tier - 1) {
          add_if_met(edit @meetings, beam, surface, @tier - 1, x, y)
        }
      }
    }

    @tier -= 1
  }
}

inline fn add_if_met(
  edit meetings: List<Meeting>,
  beam: Beam,
  surface: Surface,
  tier: Tier,
  x: Size,
  y: Size,
) {
  proved require tier <= surface.curl.top_tier()
  proved require x < surface.curl.cells().width, y < surface.curl.cells().height

  claim if are_on(old meetings, surface.curl) { are_on(meetings, surface.curl) }

  block = surface.curl.block(tier, x, y)
  if not surface.is_dimmed_by(block) { return }

  heights = Span {
    low_mm: surface.lift_mm + block.low_mm,
    high_mm: surface.lift_mm + block.high_mm,
  }

  span = beam.over(surface.curl.extent(tier, x, y), heights)
  if not span.is_empty() { meetings.push(Meeting { x, y, span }) }
}

// The heights at which the beam may be dimmed, or none if it can't be.
pub fn Search.span(self) -> Span? {
  var span = (try @meetings.first()).span
  for meeting in @meetings { span = span.joined(meeting.span) }
  span
}

// Lists the same heights from the lowest up, leaving out each gap that's over `gap_mm`.
pub fn Search.list_spans(edit self, edit spans: List<Span>, gap_mm: F64) {
  @meetings.sort_by(meeting => meeting.span.low_mm)
  spans.clear()
  for meeting in @meetings {
    if spans.last() is some(last) and meeting.span.low_mm <= last.high_mm + gap_mm {
      spans[spans.size - 1] = last.joined(meeting.span)
    } else {
      spans.push(meeting.span)
    }
  }
}
