// How much of a ray's light a cutout's cell stops. Places are measured in cells, as `Cutout.locate`
// does.

import ./grid { Grid, Point }
import ./rays { Lights, bundle_size }

// A cell's opacity goes from 0, which stops no light, up to this, which stops all of it.
pub const opaque = 255

// The fraction of the light that gets through a cell of each opacity.
pub const clearness = List.filled_by(opaque + 1, opacity => F32(opaque - opacity) / F32(opaque))

// Dims each ray of a bundle by the cell that it goes through. `crossing` gives the place where a
// ray would cross the cutout, and whether it does, if that's within the rim. The rays go side by
// side and with no branches, which is twice as fast as taking each alone.
pub inline fn dim_bundle(
  edit lights: Lights,
  cells: Grid,
  opacity: [u8],
  crossing: fn(Size) -> (Point, Bool),
) {
  require not opacity.is_empty()

  (width, height) = (F64(cells.width), F64(cells.height))
  var indexes = [0.0; bundle_size], weights = [F32(0); bundle_size]
  for k in 0..bundle_size {
    (place, may_meet) = crossing(k)
    is_met = may_meet & (0.0 <= place.x) & (place.x < width) & (0.0 <= place.y) & (place.y < height)
    indexes[k] = if is_met { place.y.floor() * width + place.x.floor() } else { 0.0 }
    weights[k] = if is_met { 1.0 } else { 0.0 }
  }

  var opacities = [u8(0); bundle_size]
  for k in 0..bundle_size {
    opacities[k] = opacity[indexes[k].to_int_clamped(0, opacity.size - 1)]
  }

  for k in 0..bundle_size {
    lights[k] *= 1.0 - weights[k] * F32(opacities[k]) / F32(opaque)
  }
}
