// Washing and drying, which come in that order, after the exposure.

import ../problem { Problem }
import ../units { Seconds }

pub type Stage = exposing | washing | drying

pub type Finish { pub readonly washed: Seconds = 0, pub readonly dried: Seconds = 0 }
  claim @washed > 0 or @dried == 0

pub fn Finish.new() -> Finish { Finish {} }

pub fn Finish.stage(self) -> Stage {
  if @dried > 0 { :drying } else if @washed > 0 { :washing } else { :exposing }
}

pub fn Finish.wash(edit self, seconds: Int) fails Problem {
  if @stage() is :drying { fail :already_drying }
  @washed = units.later(@washed, seconds)
}

pub fn Finish.dry(edit self, seconds: Int) fails Problem {
  if @stage() is :exposing { fail :not_washed }
  @dried = units.later(@dried, seconds)
}
