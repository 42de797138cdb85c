// An exam is promised the period that it's pinned to, or with no pin, its home: the one that it was
// published in.
import ./draft { Draft }
import ./session { ExamId }

// Puts each exam in its promised period if nothing blocks it there, with as many papers in their
// kept rooms as there can be. It moves nothing else. Returns whether anything changed.
pub fn honor_all(edit draft: Draft) -> Bool {
  var has_changed = false
  for exam in draft.by_stake(draft.session.exam_ids()) {
    if honor(edit draft, exam) { has_changed = true }
  }

  has_changed
}

fn honor(edit draft: Draft, exam: ExamId) -> Bool {
  promised = draft.session.pins.get(exam) else draft.homes[exam]?.period else return false
  if not draft.fits_alone(promised, exam) or not draft.is_clear(exam, promised) { return false }

  period = draft.period_of[exam] else {
    draft.put(promised, draft.find_sitting(promised, exam) else return false)
    return true
  }

  before = draft.remove(exam)
  if draft.find_sitting(promised, exam) is some(sitting)
      and (period != promised or sitting.rooms_kept > before.rooms_kept) {
    draft.put(promised, sitting)
    return true
  }

  draft.put(period, before)
  false
}
