// What `--show N` means: only the first N findings are listed. With no limit, all of them are.

pub fn has_room(found: Int, limit: Size?) -> Bool {
  if limit is some(most) { found < most } else { true }
}

pub spec fn shown_count(total: Int, limit: Size?) -> Int {
  if limit is some(most) { min(total, most) } else { total }
}
