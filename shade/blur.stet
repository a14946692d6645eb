// How a pixel's rays to the sun are spread over a level cutout. That's the pixel's square, turned
// to the cutout's axes and blurred by the sun's ellipse. No rectangle can stand in for it, since a
// shape of about the same size would hide too much of that or too little. Places are measured in
// cells, as `Cutout.locate` does.

import ./area_table { AreaTable }
import ./floats { blend, greater, lesser }
import ./grid { Point, Window }
import ./rays { Bundle, Ray, bundle_size }

// The rays are counted in this many bins each way.
const bins = 20

pub type Blur {
  // How far the rays extend each way from their middle.
  pub readonly reach: Point,
  bins_per_cell: Point,
  // For each corner of the bins, the fraction of the rays that are above it and to its left.
  shares: [[F32; bins + 1]; bins + 1],
}

// `place` says where a ray crosses the cutout, measured from the middle.
pub inline fn Blur.new(reach: Point, rays: [Bundle], place: fn(Ray) -> Point) -> Blur {
  bins_per_cell = Point { x: F64(bins / 2) / reach.x, y: F64(bins / 2) / reach.y }
  half_share = 0.5 / (F32(bundle_size) * F32(rays.size))
  var shares = [[F32(0); bins + 1]; bins + 1]
  for bundle in rays {
    for ray in bundle {
      at = place(ray)
      i = (at.x * bins_per_cell.x + F64(bins / 2)).to_int_clamped(0, bins - 1)
      j = (at.y * bins_per_cell.y + F64(bins / 2)).to_int_clamped(0, bins - 1)

      // The opposite ray is just as likely.
      shares[j + 1][i + 1] += half_share
      shares[bins - j][bins - i] += half_share
    }
  }

  for j in 1..=bins {
    var in_row = F32(0)
    for i in 1..=bins {
      in_row += shares[j][i]
      shares[j][i] = shares[j - 1][i] + in_row
    }
  }

  Blur { reach, bins_per_cell, shares }
}

// A blur that's over more cells than this each way takes them in blocks.
const max_blocks = 10

// The mean opacity of a picture where the rays cross it, if their middle is at `center`. A ray that
// misses the `cells` counts as 0.
pub inline fn Blur.mean(self, picture: AreaTable, cells: Window, center: Point) -> F64 {
  require cells.left < cells.right <= picture.width, cells.top < cells.bottom <= picture.height

  across = Axis {
    first: cells.left,
    end: cells.right,
    center: center.x,
    bins_per_cell: @bins_per_cell.x,
  }

  down = Axis {
    first: cells.top,
    end: cells.bottom,
    center: center.y,
    bins_per_cell: @bins_per_cell.y,
  }

  var top = down.border(0), columns = [across.border(0); max_blocks + 1]
  var above = [F32(0); max_blocks + 1], total = F32(0)
  for i in 0..=across.blocks() {
    columns[i] = across.border(i)
    above[i] = @share_before(columns[i], top)
  }

  // Each block's mean opacity is weighed by its share of the rays.
  for j in 1..=down.blocks() {
    bottom = down.border(j)
    var in_row = F32(0), before = F32(0)
    for i in 0..=across.blocks() {
      below = @share_before(columns[i], bottom)
      so_far = below - replace(edit above[i], below)
      if i > 0 {
        (left, right) = (columns[i - 1].cell, columns[i].cell)
        sum = picture.total(Window { left, right, top: top.cell, bottom: bottom.cell })
        in_row += (so_far - before) * F32(sum) / F32(right - left)
      }

      before = so_far
    }

    total += in_row / F32(bottom.cell - top.cell)
    top = bottom
  }

  F64(total)
}

// The columns or the rows `first..end`, and where the blur is among them.
type Axis { first: Size, end: Size, center: F64, bins_per_cell: F64 } where first < end

inline fn Axis.blocks(self) -> Size { min(@end - @first, max_blocks) }

// It's just before some cell, and is some fraction of the way through a bin.
type Border { cell: Size, bin: Bin, fraction: F32 }
type Bin = Int where 0 <= it < bins

// The border that has `k` blocks before it.
inline fn Axis.border(self, k: Size) -> Border {
  require k <= @blocks()

  cell = @first + max(k, k * (@end - @first) / max_blocks)
  place = lesser(greater((F64(cell) - @center) * @bins_per_cell + F64(bins / 2), 0.0), F64(bins))
  bin = place.to_int_clamped(0, bins - 1)
  Border { cell, bin, fraction: F32(place - F64(bin)) }
}

// The fraction of the rays that are to the left of one border and above another.
inline fn Blur.share_before(self, column: Border, row: Border) -> F32 {
  (i, j) = (column.bin, row.bin)
  blend(
    blend(@shares[j][i], @shares[j][i + 1], column.fraction),
    blend(@shares[j + 1][i], @shares[j + 1][i + 1], column.fraction),
    row.fraction,
  )
}
