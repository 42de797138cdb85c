// Runs the stages of the search, and lets no timetable out until it has been audited.
import random
import ./audit
import ./draft { Draft }
import ./placing
import ./rules
import ./session { Session }
import ./spreading
import ./timetable { Timetable }

pub fn plan(session: Session, seed: Int, swaps: Size) -> Timetable {
  claim rules.keeps_the_rules(session, result)

  var draft = Draft.new(session), rng = random.new(seed)
  placing.fill_gaps(edit draft)
  placing.make_room(edit draft, edit rng)
  spreading.spread(edit draft, swaps, edit rng)

  // This has to come last, so that whatever is still unplaced is blocked from every period.
  placing.fill_gaps(edit draft)

  finished = Timetable.from_draft(draft)
  if not audit.passes(session, finished) { panic("the search broke one of the timetable's rules") }
  finished
}
