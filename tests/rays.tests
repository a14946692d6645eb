// Checks the light under several cutouts against rays that are traced through the shapes and poses
// as they were given. It shares none of the library's geometry.

import math { tau }
import ../light/sun { Site }
import ../shade/cutout { Pose, Shape }
import ./sheet { Leaf, Sheet, SunAndSky, at, card, sky_limit, sun_limit }

// The sheet is square, with pixels of 1 mm.
const side = 12
const ray_count = 1000

// A direction, with x to the paper's right, y toward its bottom edge, and z up.
type Ray { x: F64, y: F64, z: F64 }

// The fraction of the light along a ray from (x, y) on the paper that gets through the leaf.
fn Leaf.passes(self, x: F64, y: F64, ray: Ray) -> F64 {
  if not @heights.is_empty() { return @raised_cells_pass(x, y, ray) }

  dx = x + @pose.lift_mm * ray.x / ray.z - @pose.x_mm
  dy = y + @pose.lift_mm * ray.y / ray.z - @pose.y_mm
  (cells, angle) = (dx.hypot(dy) / @shape.cell_mm, dy.atan2(dx) - @pose.angle.to_radians())
  column = (cells * angle.cos() + F64(@shape.width) / 2.0).floor().to_int(0, @shape.width - 1)
  row = (cells * angle.sin() + F64(@shape.height) / 2.0).floor().to_int(0, @shape.height - 1)
  1.0 - F64(@shape.opacity[(row else return 1.0) * @shape.width + (column else return 1.0)]) / 255.0
}

// A point of the paper, in cells from the shape's top left corner.
fn Leaf.place(self, x: F64, y: F64) -> (F64, F64) {
  (dx, dy) = (x - @pose.x_mm, y - @pose.y_mm)
  (cells, angle) = (dx.hypot(dy) / @shape.cell_mm, dy.atan2(dx) - @pose.angle.to_radians())
  (cells * angle.cos() + F64(@shape.width) / 2.0, cells * angle.sin() + F64(@shape.height) / 2.0)
}

// The heights above the paper of a cell's top corners, and then of its bottom ones.
fn Leaf.corners(self, cell: Int) -> [F64; 4] {
  first = cell + cell / @shape.width
  below = first + @shape.width + 1
  [@height_mm(first), @height_mm(first + 1), @height_mm(below), @height_mm(below + 1)]
}

fn Leaf.height_mm(self, corner: Int) -> F64 { @pose.lift_mm + @heights[corner] }

fn Leaf.lies_flat(self, cell: Int) -> Bool { @corners(cell) == [0.0; 4] }

// The cell that's over a point of the paper.
fn Leaf.cell_over(self, x: F64, y: F64) -> Int? {
  (u, v) = @place(x, y)
  (try v.floor().to_int(0, @shape.height - 1)) * @shape.width
    + (try u.floor().to_int(0, @shape.width - 1))
}

fn Leaf.flat_cell_passes(self, x: F64, y: F64) -> F64 {
  cell = @cell_over(x, y) else return 1.0
  if @lies_flat(cell) { 1.0 - F64(@shape.opacity[cell]) / 255.0 } else { 1.0 }
}

// Whether any of a cell is over the pixel at (x, y). Cells are far wider than pixels here, so then
// one of the two has a corner in the other.
fn Leaf.is_over_pixel(self, cell: Int, x: F64, y: F64) -> Bool {
  ((u, v), angle) = (@place(x, y), @pose.angle.to_radians())
  [(0, 0), (0, 1), (1, 0), (1, 1)].any(((right, down)) => {
    du = (F64(cell % @shape.width + right) - u) * @shape.cell_mm
    dv = (F64(cell / @shape.width + down) - v) * @shape.cell_mm
    (dx, dy) = (du * angle.cos() - dv * angle.sin(), du * angle.sin() + dv * angle.cos())
    max(dx.abs(), dy.abs()) < 0.5 or @cell_over(x + F64(right) - 0.5, y + F64(down) - 0.5) == cell
  })
}

// Whether the flat cells go by the center of the pixel at (x, y). They do if that's under an opaque
// one, or if no raised part of the leaf is over the pixel.
fn Leaf.goes_by_center(self, x: F64, y: F64) -> Bool {
  if @flat_cell_passes(x, y) == 0.0 { return true }

  for cell, opacity in @shape.opacity {
    if opacity > 0 and not @lies_flat(cell) and @is_over_pixel(cell, x, y) { return false }
  }

  true
}

// Solves for the heights at which the ray meets each cell.
fn Leaf.raised_cells_pass(self, x: F64, y: F64, ray: Ray) -> F64 {
  (start, higher) = (@place(x, y), @place(x + ray.x / ray.z, y + ray.y / ray.z))
  (du, dv) = (higher.0 - start.0, higher.1 - start.1)
  var light = 1.0
  for cell, opacity in @shape.opacity {
    if @lies_flat(cell) { continue }
    (u, v, h) =
      (start.0 - F64(cell % @shape.width), start.1 - F64(cell / @shape.width), @corners(cell))
    (across, down, twist) = (h[1] - h[0], h[2] - h[0], h[3] - h[2] - h[1] + h[0])
    a = twist * du * dv
    b = across * du + down * dv + twist * (u * dv + v * du) - 1.0
    c = h[0] + across * u + down * v + twist * u * v
    q = -(b + (b * b - 4.0 * a * c).sqrt().copysign(b)) / 2.0
    for z in [c / q, q / a] {
      if z > 0.0 and 0.0 <= u + du * z < 1.0 and 0.0 <= v + dv * z < 1.0 {
        light *= 1.0 - F64(opacity) / 255.0
      }
    }
  }

  light
}

// Points that are spread evenly over a disc of radius 1.
fn in_disc(k: Int) -> (F64, F64) {
  (radius, angle) = (((F64(k) + 0.5) / F64(ray_count)).sqrt(), F64(k) * tau * 0.618033988749895)
  (radius * angle.cos(), radius * angle.sin())
}

// Rays to an evenly bright sky, which each bring the same light to level paper.
fn sky_rays() -> List<Ray> {
  List.filled_by(ray_count, k => {
    (x, y) = in_disc(k)
    Ray { x, y, z: (1.0 - x * x - y * y).sqrt() }
  })
}

// Rays to the sun's disc, which is 0.533 degrees wide.
fn sun_rays(site: Site) -> List<Ray> {
  sun = site.sun(15.0)
  (level, radius) = (sun.x.hypot(sun.y), 0.2665.to_radians())
  List.filled_by(ray_count, k => {
    (across, up) = in_disc(k)
    Ray {
      x: sun.x + radius * (-across * sun.y - up * sun.x * sun.z) / level,
      y: sun.y + radius * (across * sun.x - up * sun.y * sun.z) / level,
      z: sun.z + radius * up * level,
    }
  })
}

// The fraction of the rays' light that gets through all the leaves to a pixel. A lifted leaf's
// shadow is averaged over the pixel, and a flat leaf counts at its center.
fn traced(leaves: [Leaf], pixel: Int, rays: [Ray]) -> F64 {
  (x, y) = (F64(pixel % side) + 0.5, F64(pixel / side) + 0.5)
  by_center = leaves.map(leaf => leaf.heights.is_empty() or leaf.goes_by_center(x, y))
  var total = 0.0
  for k, ray in rays {
    dx = (F64(k) * 0.7548776662466927).floor_mod(1.0) - 0.5
    dy = (F64(k) * 0.5698402909980532).floor_mod(1.0) - 0.5
    var light = 1.0
    for i, leaf in leaves {
      if not leaf.heights.is_empty() {
        light *= if by_center[i] {
          leaf.flat_cell_passes(x, y)
        } else {
          leaf.flat_cell_passes(x + dx, y + dy)
        }
      }

      spread = if leaf.pose.lift_mm == 0.0 and leaf.heights.is_empty() { 0.0 } else { 1.0 }
      light *= leaf.passes(x + spread * dx, y + spread * dy, ray)
    }

    total += light
  }

  total / F64(rays.size)
}

fn printed(leaves: [Leaf], site: Site) -> List<SunAndSky> {
  Sheet { width: side, height: side, site }.sun_and_sky(leaves)
}

type Offset = Int where -6 <= it <= 6
type Lift = Int where 1 <= it <= 30
type Hours = Int where -3 <= it <= 3

// A leaf of three by two cells, whose sun shadow falls (x, y) mm from the middle of the sheet.
type Drawn { clearness: [u8; 6], x: Offset, y: Offset, angle: i8, lift_mm: Lift }

fn Drawn.at(self, lift_mm: Int, site: Site) -> Leaf {
  sun = site.sun(15.0)
  Leaf {
    shape: Shape { width: 3, height: 2, cell_mm: 3.0, opacity: @clearness.map(level => ~level) },
    pose: Pose {
      x_mm: F64(@x) + 6.03 + F64(lift_mm) * sun.x / sun.z,
      y_mm: F64(@y) + 6.07 + F64(lift_mm) * sun.y / sun.z,
      angle: 1.5 * F64(@angle),
      lift_mm: F64(lift_mm),
    },
  }
}

fn site_at(hours: Hours, bearing: i8) -> Site {
  Site { latitude: 45.0, day: 150, start_time: (12 + hours) * 3600, bearing: 2.0 * F64(bearing) }
}

fn traced_shares(leaves: [Leaf], site: Site) -> List<SunAndSky> {
  (sun, sky) = (sun_rays(site), sky_rays())
  List.filled_by(side * side, i => {
    SunAndSky { sun: traced(leaves, i, sun), sky: traced(leaves, i, sky) }
  })
}

fn multiplied(first: [SunAndSky], second: [SunAndSky]) -> List<SunAndSky> {
  List.filled_by(first.size, i => {
    SunAndSky { sun: first[i].sun * second[i].sun, sky: first[i].sky * second[i].sky }
  })
}

// These are README.md's limits for each lifted leaf.
fn expect_close(shares: [SunAndSky], expected: [SunAndSky], lifted_leaves: F64) {
  var total = 0.0
  for i, share in shares {
    expect share.sun.is_near(expected[i].sun, sun_limit * lifted_leaves)
    expect share.sky.is_near(expected[i].sky, sky_limit * lifted_leaves)
    total += max((share.sun - expected[i].sun).abs(), (share.sky - expected[i].sky).abs())
  }

  expect total / F64(shares.size) <= 0.02 * lifted_leaves
}

test "under a lifted leaf and a flat one, the light is what gets through both" (
  lifted: Drawn,
  flat: Drawn,
  is_flat_first: Bool,
  hours: Hours,
  bearing: i8,
) {
  set_time_limit(120s)

  site = site_at(hours, bearing)
  var leaves: List<Leaf> = [lifted.at(lifted.lift_mm, site), flat.at(0, site)]
  if is_flat_first { leaves.reverse() }
  expect_close(printed(leaves, site), traced_shares(leaves, site), lifted_leaves: 1.0)
}

test "two leaves hide the sky that rays find, and sun shadows from different heights multiply" (
  a: Drawn,
  b: Drawn,
  hours: Hours,
  bearing: i8,
) {
  set_time_limit(120s)

  site = site_at(hours, bearing)
  (first, second) = (a.at(a.lift_mm, site), b.at(b.lift_mm, site))
  (sun, sky) = (sun_rays(site), sky_rays())
  expected = List.filled_by(side * side, i => {
    SunAndSky {
      sun: if a.lift_mm == b.lift_mm {
        traced([first, second], i, sun)
      } else {
        traced([first], i, sun) * traced([second], i, sun)
      },
      sky: traced([first, second], i, sky),
    }
  })

  expect_close(printed([first, second], site), expected, lifted_leaves: 2.0)
}

fn by_height(leaves: [Leaf]) -> List<List<Leaf>> {
  leaves.group_by(leaf => leaf.pose.lift_mm.bits()).values()
}

// The product of the shares that each group of leaves passes when it's alone.
fn printed_apart(groups: [List<Leaf>], site: Site) -> List<SunAndSky> {
  var product = List.filled(side * side, SunAndSky { sun: 1.0, sky: 1.0 })
  for group in groups { product = multiplied(product, printed(group, site)) }
  product
}

test "each height takes the same share of the sun as it does alone, and a flat leaf of the sky too" (
  drawn: [Drawn; 3],
  is_flat: [Bool; 3],
  hours: Hours,
  bearing: i8,
) {
  set_time_limit(120s)

  site = site_at(hours, bearing)
  leaves = List.filled_by(3, k => drawn[k].at(if is_flat[k] { 0 } else { drawn[k].lift_mm }, site))
  flat: List<List<Leaf>> = leaves.filter(leaf => leaf.pose.lift_mm == 0.0).map(leaf => [leaf])
  lifted = leaves.filter(leaf => leaf.pose.lift_mm > 0.0)
  (sun, sky) = (printed_apart(flat + by_height(lifted), site), printed_apart(flat + [lifted], site))
  for i, share in printed(leaves, site) {
    expect share.sun.is_near(sun[i].sun, 0.003) and share.sky.is_near(sky[i].sky, 0.003)
  }
}

test "under two lifted leaves whose shadows are apart, the light is what gets past both" {
  site = site_at(each(-2, 1), 20)
  left = Drawn { clearness: [0, 0, 90, 0, 255, 0], x: -6, y: -4, angle: 10, lift_mm: 2 }
  right = Drawn { ..left, x: 6, y: 4, angle: -50 }
  leaves = [left.at(2, site), right.at(each(1, 5, 12), site)]
  expect_close(printed(leaves, site), traced_shares(leaves, site), lifted_leaves: 1.0)
}

// Where a leaf goes, given the one before it. Leaves that are drawn apart seldom line up.
type Next = anywhere(Drawn) | behind(Lift) | beside(Small) | across(i8)
type Small = Int where 0 <= it <= 2
type Pile = List<Next> where 1 <= it.size <= 4

fn Leaf.followed_by(self, next: Next, site: Site) -> Leaf {
  match next {
    :anywhere(drawn) => drawn.at(drawn.lift_mm, site)
    // From the middle of the sheet, it looks just like the one before it.
    :behind(lift_mm) => {
      scale = F64(lift_mm) / @pose.lift_mm
      (x_mm, y_mm) = (6.5 + (@pose.x_mm - 6.5) * scale, 6.5 + (@pose.y_mm - 6.5) * scale)
      Leaf {
        shape: Shape { ..@shape, cell_mm: @shape.cell_mm * scale },
        pose: Pose { ..@pose, x_mm, y_mm, lift_mm: F64(lift_mm) },
      }
    }
    // It touches the one before it, or overlaps that by some columns.
    :beside(overlap) => {
      (mm, angle) = (F64(@shape.width - overlap) * @shape.cell_mm, @pose.angle.to_radians())
      (x_mm, y_mm) = (@pose.x_mm - mm * angle.cos(), @pose.y_mm - mm * angle.sin())
      Leaf { ..self, pose: Pose { ..@pose, x_mm, y_mm } }
    }
    :across(turn) => Leaf { ..self, pose: Pose { ..@pose, angle: @pose.angle + 1.5 * F64(turn) } }
  }
}

fn piled(first: Drawn, pile: Pile, site: Site) -> List<Leaf> {
  var leaves: List<Leaf> = [first.at(first.lift_mm, site)]
  for next in pile { leaves.push(leaves[leaves.size - 1].followed_by(next, site)) }
  leaves
}

test "under any pile of lifted leaves, a pixel gets the share of the sky that rays do" (
  first: Drawn,
  pile: Pile,
  bearing: i8,
) {
  set_time_limit(120s)

  site = site_at(0, bearing)
  (leaves, rays) = (piled(first, pile, site), sky_rays())
  for i, share in printed(leaves, site) {
    expect share.sky.is_near(traced(leaves, i, rays), sky_limit)
  }
}

test "leaves at one height cast the sun shadow of the shape that they make together" (
  first: Drawn,
  pile: Pile,
  hours: Hours,
  bearing: i8,
) {
  set_time_limit(120s)

  site = site_at(hours, bearing)
  level = pile.map(next => match next {
    :anywhere(drawn) => Next.anywhere(Drawn { ..drawn, lift_mm: first.lift_mm })
    :behind(_) => Next.behind(first.lift_mm)
    else => next
  })

  (leaves, rays) = (piled(first, level, site), sun_rays(site))
  for i, share in printed(leaves, site) {
    expected = traced(leaves, i, rays)
    expect share.sun.is_near(expected, if expected == 0.0 { 0.01 } else { sun_limit })
  }
}

test "seeds that are scattered on a raised pane hide part of the sky" {
  seeds = List.filled_by(900, i => {
    (x_mm, y_mm) = (F64(i % 30) * 2.0 - 23.0, F64(i / 30) * 2.0 - 23.0)
    card(1.0, at(x_mm, y_mm, lift_mm: 30.0))
  })

  // The pane is 55% of the sky, and they cover a quarter of it.
  for share in printed(seeds, site_at(0, 0)) { expect share.sky.is_near(0.87, 0.015) }
}

type Pieces = Int where 1 <= it <= 40

table Veil | mm: F64 {
  speck    | 0.4
  petal    | 6.0
  pane     | 50.0
}

test "a lifted veil casts the same shadow when it's cut into any number of pieces" (
  veil: Veil,
  fewer: Pieces,
  clearness: u8,
  drop_mm: Lift,
  hours: Hours,
) {
  set_time_limit(120s)

  (site, count, lift_mm) = (site_at(hours, 0), 41 - fewer, F64(31 - drop_mm))
  sun = site.sun(15.0)
  (x_mm, y_mm) = (6.5 + lift_mm * sun.x / sun.z, 6.5 + lift_mm * sun.y / sun.z)
  piece_mm = veil.mm / F64(count)
  pieces = List.filled_by(count * count, i => {
    (dx, dy) = (F64(2 * (i % count) + 1 - count) / 2.0, F64(2 * (i / count) + 1 - count) / 2.0)
    card(piece_mm, at(x_mm + dx * piece_mm, y_mm + dy * piece_mm, 0.0, lift_mm), ~clearness)
  })

  // The whole veil's sun shadow is blurred, and its pieces' is traced.
  whole = printed([card(veil.mm, at(x_mm, y_mm, 0.0, lift_mm), ~clearness)], site)
  for i, share in printed(pieces, site) {
    expect share.sun.is_near(whole[i].sun, 0.003 + 0.04 * F64(~clearness) / 255.0)
    expect share.sky.is_near(whole[i].sky, 0.003 + 0.02 * F64(~clearness) / 255.0)
  }
}

type Opacities = List<u8> where it.size <= 20

test "any stack of flat films passes the product of their shares, to the nearest thousandth" (
  opacities: Opacities,
  copies: Pieces,
) {
  var films = List<Leaf>(), expected = 1.0
  for opacity in opacities {
    for _ in 0..copies {
      films.push(card(1.0, at(0.5, 0.5), opacity))
      expected *= 1.0 - F64(opacity) / 255.0
    }
  }

  sheet = Sheet { width: side, height: side, site: site_at(0, 0) }
  expect sheet.shares(films)[0].is_near(expected, 0.00051)
}

// A leaf whose corners are from 0.25 to 16 mm above its lift, except in its first columns.
type Bent { leaf: Drawn, corners: [u8; 12], is_lifted: Bool, raised_columns: Small }

fn Bent.at(self, site: Site) -> Leaf {
  heights = List.filled_by(12, i => {
    if i % 4 < 2 - @raised_columns {
      0.0
    } else {
      F64((Int(@corners[i]) * 37 + i * i * 11) % 8 + 1).powi(2) / 4.0
    }
  })

  lift_mm = if @is_lifted { @leaf.lift_mm } else { 0 }
  level = @leaf.at(lift_mm + 4, site)
  Leaf { ..level, pose: Pose { ..level.pose, lift_mm: F64(lift_mm) }, heights }
}

// A pixel in each row and in each column.
const some_pixels = List.filled_by(side, y => y * side + y * 5 % side)

test "under curled leaves among others, a pixel gets the share of the sky that rays do" (
  bent: [Bent; 2],
  others: [Drawn; 2],
  count: Small,
  bearing: i8,
) {
  set_time_limit(120s)

  (site, rays) = (site_at(0, bearing), sky_rays())
  all = [
    bent[0].at(site),
    others[0].at(others[0].lift_mm, site),
    bent[1].at(site),
    others[1].at(0, site),
  ]
  leaves = all[..[1, 2, 4][count]]
  shares = Sheet { width: side, height: side, site, cover: 1.0 }.shares(leaves)
  for i in some_pixels { expect shares[i].is_near(traced(leaves, i, rays), sky_limit) }
}

test "a curled leaf hides the share of the sun that rays find, and lets none past where it hides all" (
  bent: Bent,
  is_opaque: Bool,
  hours: Hours,
  bearing: i8,
) {
  set_time_limit(120s)

  site = site_at(hours, bearing)
  var leaf = bent.at(site)
  if is_opaque { leaf.shape.opacity.fill(255) }
  (shares, rays) = (printed([leaf], site), sun_rays(site))
  for i in some_pixels {
    expected = traced([leaf], i, rays)
    expect shares[i].sun.is_near(expected, if expected == 0.0 { 0.01 } else { 0.06 })
  }
}
