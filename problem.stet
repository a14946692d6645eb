// Why a call was refused. A refused call changes nothing.
pub table Problem | message: Str {
  bad_site        | "the latitude, day, start time or bearing is out of range"
}
