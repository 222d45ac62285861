// Says which files are accepted together, and how their tows are split into billed and new.
part of ledger

pub spec fn callouts_in(file: File) -> [Callout] {
  file.contents.records.map(record => record.callout)
}

pub spec fn is_billed(callout: Callout, billed_files: [File]) -> Bool {
  any file in billed_files {
    any record in file.contents.records { record.callout == callout }
  }
}

spec fn are_acceptable(callouts: File, billed_files: [File]) -> Bool {
  has_allowed_header(callouts, billed_files)
    and has_no_bad_record_or_conflict(callouts, billed_files)
    and every file in billed_files { has_no_bad_record_or_conflict(file, billed_files) }
    and every tow in callouts_in(callouts) {
      is_billed(tow, billed_files) or may_be_new(tow, callouts, billed_files)
    }
}

// A heading may be a time only if it has no seconds, and the file has callouts that are all billed.
spec fn has_allowed_header(callouts: File, billed_files: [File]) -> Bool {
  heading = callouts.contents.time_heading else return true
  rows = callouts_in(callouts)
  not heading.has_seconds and rows.size > 0 and every tow in rows { is_billed(tow, billed_files) }
}

spec fn has_no_bad_record_or_conflict(file: File, billed_files: [File]) -> Bool {
  file.contents.own_problems.is_empty()
    and every record in file.contents.records { agrees_with(record.callout, billed_files) }
}

// Whether every billed row with this callout's id is a copy of it.
spec fn agrees_with(callout: Callout, billed_files: [File]) -> Bool {
  every file in billed_files {
    every record in file.contents.records {
      id_key(record.callout.id) returns _
        and id_key(callout.id) returns _
        and if id_key(record.callout.id) == id_key(callout.id) { record.callout == callout }
    }
  }
}

spec fn may_be_new(tow: Callout, callouts: File, billed_files: [File]) -> Bool {
  is_unlike_other_rows(tow, callouts, billed_files) and not has_placeholder(tow)
}

// Whether no billed row, and no row of this file with another id, is the same tow.
spec fn is_unlike_other_rows(tow: Callout, callouts: File, billed_files: [File]) -> Bool {
  (every file in billed_files {
    every record in file.contents.records { not is_same_tow(tow, record.callout) }
  })
    and every record in callouts.contents.records {
      record.callout.id == tow.id or not is_same_tow(tow, record.callout)
    }
}

// Whether the two would be copies if they had the same id.
spec fn is_same_tow(a: Callout, b: Callout) -> Bool { Callout { ..a, id: b.id } == b }

// Whether these are all the tows of the billed files, and no others.
spec fn are_tows_of(tows: [Callout], billed_files: [File]) -> Bool {
  (every tow in tows { is_billed(tow, billed_files) }) and every file in billed_files {
    every record in file.contents.records { tows.has(record.callout) }
  }
}

spec fn have_different_ids(a: Callout, b: Callout) -> Bool {
  id_key(a.id) returns _ and id_key(b.id) returns _ and id_key(a.id) != id_key(b.id)
}

// No other tow, billed or new, has a billed tow's id, however that id was typed or pasted.
spec fn repeats_no_billed_id(tows: Tows) -> Bool {
  (every at, tow in tows.billed {
    every i in 0..at { have_different_ids(tows.billed[i], tow) }
  })
    and every tow in tows.new {
      every other in tows.billed { have_different_ids(other, tow) }
    }
}

// No new tow is another tow, billed or new, under a different id.
spec fn renumbers_no_tow(tows: Tows) -> Bool {
  every tow in tows.new {
    (every other in tows.billed { not is_same_tow(tow, other) })
      and every other in tows.new { tow.id == other.id or not is_same_tow(tow, other) }
  }
}

// The last two are about the map of billed rows by id, and only the proof of `merge` needs them.

spec fn has_every_id(billed_by_id: Map<Text, Row>, billed_files: [File]) -> Bool {
  every file in billed_files {
    every record in file.contents.records {
      id_key(record.callout.id) returns _ and billed_by_id.has(id_key(record.callout.id))
    }
  }
}

spec fn is_copy_or_new(callout: Callout, billed_by_id: Map<Text, Row>) -> Bool {
  billed_row_of(callout, billed_by_id) returns _
    and if billed_row_of(callout, billed_by_id) is some(billed) { billed.record.callout == callout }
}
