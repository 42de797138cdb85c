// Keeps a draft as close as it can to the timetable that was published.
import ./draft { Draft }
import ./session { ExamId }

// Puts each exam in its pinned or kept period if nothing blocks it there, with as many papers in
// their kept rooms as there can be. It moves nothing else. Returns whether anything changed.
pub fn send_home(edit draft: Draft) -> Bool {
  var has_changed = false
  for exam in draft.by_stake(draft.session.exam_ids()) {
    if go_home(edit draft, exam) { has_changed = true }
  }

  has_changed
}

fn go_home(edit draft: Draft, exam: ExamId) -> Bool {
  home = draft.session.pins.get(exam) else draft.homes[exam]?.period else return false
  if not draft.session.allows(home, exam) or not draft.clashes(exam, home).is_empty() {
    return false
  }

  period = draft.period_of[exam] else {
    draft.put(home, draft.find_sitting(home, exam) else return false)
    return true
  }

  before = draft.remove(exam)
  if draft.find_sitting(home, exam) is some(sitting)
      and (period != home or sitting.rooms_kept > before.rooms_kept) {
    draft.put(home, sitting)
    return true
  }

  draft.put(period, before)
  false
}
