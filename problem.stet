// Why a call was refused. A refused call changes nothing.
pub table Problem | message: Str {
  bad_site        | "the latitude, day, start time or bearing is out of range"
  bad_size        | "an array doesn't have one item for each pixel, or a side is less than 1"
  bad_length      | "a pixel or cell must be from 0.001 mm to 1 km wide, and a shape at most 10,000,000 mm (10 km) each way"
  bad_duration    | "a time is negative, or would bring the total to more than max_seconds"
  bad_cloud       | "a cloud must have 0 <= start <= end, and a cover from 0 to 1"
  bad_pose        | "a cutout must be within 1 km, not below the paper, and at a finite angle"
  no_such_cutout  | "no cutout has that id, or it has been removed"
  bad_curve       | "a curve needs patches with rising doses from 0 up, and depths from 0 to 1"
  already_washed  | "a print can't be exposed once it has been washed"
  not_washed      | "a print must be washed before it's dried"
  already_drying  | "a print can't be washed once it has begun to dry"
  empty_mark      | "the marked area has no pixels"
  bad_target      | "the target dose is negative, or too large for any exposure to reach"
  no_mark         | "no area has been marked"
  bad_curl_size   | "a curl needs one height for each corner of the shape's cells, which is (width + 1) * (height + 1) heights"
  bad_height      | "each height in a curl must be a number from 0 to 1,000,000 mm"
  bad_strength    | "the tea's strength must be a number from 0 to 1"
}
