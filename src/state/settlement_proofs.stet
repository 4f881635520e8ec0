// Why a settled remark always has several splits, one of which was chosen. None of this runs.
part of state

// `State.rules` has it proved that every change keeps this true.
pub spec fn State.has_sound_settlements(self) -> Bool {
  every id: Text {
    if @remarks.row(id) is some(remark) { is_sound(@codes, remark) }
  }
}

// So it's true of a new station, and of data from before remarks could be settled.
pub proof fn is_sound_at_first(db: State) {
  require every (_, remark) in db.remarks.entries() { remark.settlement is none }
  claim db.has_sound_settlements()
}

// It's in terms of the table, for the same reason as `relies_by_table`. This says what it comes to.
pub proof fn sound_means_one_of_several(db: State, id: Text, remark: Remark) {
  require db.has_sound_settlements(), db.remarks.row(id) == remark
  claim if remark.settlement is some(it) { remark.line(db.book()).is_one_of_several(it.codes) }

  if remark.settlement is some(it) {
    fits_as_line(db.codes, remark, remark.line(db.book()), it.codes)
  }
}

spec fn is_sound(table: Codes, remark: Remark) -> Bool {
  settlement = remark.settlement else return true
  fits(table, remark, settlement.codes)
}

pub spec fn fits(table: Codes, remark: Remark, codes: [Text]) -> Bool {
  is_split(table, remark, codes)
    and any other: List<Text> { is_split(table, remark, other) and other != codes }
}

pub proof fn fits_as_line(table: Codes, remark: Remark, line: Line, codes: [Text]) {
  require line.text == remark.text, line.day == remark.logged_on
  require every it: Letters { line.book.codes.get(it) == table.row(it) }
  claim fits(table, remark, codes) == line.is_one_of_several(codes)
}

// A remark loses no split by a change to a code, unless it relies on that and is cut off from it.
proof fn remarks_not_cut_off_stay_sound(before: Codes, after: Codes, changed: Letters) {
  require every other: Letters { other == changed or after.row(other) == before.row(other) }
  claim every remark: Remark {
    if not relies_by_table(before, remark, changed) or is_code(after, changed, remark.logged_on) {
      not is_sound(before, remark) or is_sound(after, remark)
    }
  }

  prove every remark: Remark {
    every codes: List<Text> {
      if not relies_by_table(before, remark, changed) or is_code(after, changed, remark.logged_on) {
        not is_split(before, remark, codes) or is_split(after, remark, codes)
      }
    }
  }
}
