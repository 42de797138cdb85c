// Plans small, crowded sessions, and judges each result by the slow model in src/model.
import ./changes { changed_papers, departures }
import ./input
import ./model/comparing {
  expect_reasons, expect_sound, number, place_text, to_kept, to_pinned_session, to_session,
}
import ./model/world {
  Past, Pins, Slot, Stay, World, all_people, course_count, gone_hall, is_reseated, most_papers,
  no_pins, person_count,
}
import ./report
import ./samples { published, sample, with_loans, with_pins }

// Has a test run both with and without the loans.
fn World.each_way(self) -> World {
  if each(false, true) { self } else { @without_loans() }
}

type Effort = Int where 0 <= it <= 20

test "a plan keeps the rules, and its blockers are exactly the real ones" (
  generated: World,
  seed: u8,
) {
  world = generated.each_way()
  given = to_session(world)
  _ = expect_sound(world, no_pins, given, plan(given, seed, effort: 20))
}

test "no other plan leaves out fewer papers" (generated: World, seed: u8) {
  world = generated.each_way()
  given = to_session(world)
  planned = plan(given, seed, effort: 2000)
  left_out = planned.unplaced.sum(entry => given.exams[entry.exam].students.size)
  expect world.can_beat(left_out + 1) and not world.can_beat(left_out)
}

test "a plan keeps its pins, and none leaves out fewer pinned papers, or then fewer others" (
  generated: World,
  wanted: Pins,
  seed: u8,
) {
  world = generated.each_way()
  pins = world.usable(wanted)
  given = to_pinned_session(world, pins)
  planned = plan(given, seed, effort: 2000)
  _ = expect_sound(world, pins, given, planned)
  left_out = planned.unplaced.sum(entry => world.stake(pins, number(given.exams[entry.exam].name)))
  expect world.can_beat(left_out + 1, pins) and not world.can_beat(left_out, pins)
}

// With most seeds, C is left out here unless the search goes on by chains.
test "a plan that's easily missed is found in a first run, with a pin, or in a revision" {
  exams = "A,180,a c d f;B,180,a c;C,180,b d;D,180,d e f"
  rooms = "P,2,N;Q,1,N;R,2,N"
  session = sample(Slot.all.map(slot => slot.row), rooms, exams, "a,151;b,900;e,83;f,151", 31)
  seed = each(0..6)
  expect plan(session, seed, effort: 2000).unplaced.is_empty()
  expect plan(with_pins(session, "C,2027-05-10,14:30"), seed, effort: 2000).unplaced.is_empty()
  expect plan(session, seed, effort: 2000, published("a,A,2027-05-10,9:00,P")).unplaced.is_empty()
}

// C is left out here unless the search goes on by chains.
test "a first run or a revision finds room that depends on where two long stays sit" {
  periods = [Slot.noon.row, Slot.afternoon.row]
  given = sample(
    periods,
    "P,2,N;Q,2,N;R,1,N",
    "A,60,a b c d e;B,60,c e;C,120,a f",
    "b,151;e,50;f,900",
    30,
  )
  kept = published(each("", "a,A,2027-05-10,12:00,P"))
  expect plan(given, seed: each(0..6), effort: 2000, kept).unplaced.is_empty()
}

table Misfit | row: Str {
  too_long   | "misfit,181,a"
  lasts_days | "misfit,20160,a"
  too_big    | "misfit,60,a b c d e f g h i j k l m"
}

test "an exam that could never be placed changes nobody's seat" (
  generated: World,
  misfit: Misfit,
  seed: u8,
) {
  world = generated.each_way()
  expect plan(to_session(world, misfit.row), seed, effort: 20).lists
    == plan(to_session(world), seed, effort: 20).lists
}

test "no other revision leaves out less, or then moves fewer papers, or then changes fewer rooms" (
  generated: World,
  wanted: Pins,
  is_pinned: Bool,
  past: Past,
  seed: u8,
) {
  world = generated.each_way()
  pins = if is_pinned { world.usable(wanted) } else { no_pins }
  given = to_pinned_session(world, pins)
  stays = expect_sound(world, pins, given, plan(given, seed, effort: 2000, to_kept(past)))
  (stake, moved, reseated) = world.score(pins, past, stays)
  expect world.can_revise((stake, moved, reseated + 1), pins, past)
  expect not world.can_revise((stake, moved, reseated), pins, past)
}

test "at any effort, no paper moves without need, and every change is told" (
  generated: World,
  wanted: Pins,
  is_pinned: Bool,
  past: Past,
  seed: u8,
  effort: Effort,
) {
  world = generated.each_way()
  pins = if is_pinned { world.usable(wanted) } else { no_pins }
  (given, kept) = (to_pinned_session(world, pins), to_kept(past))
  planned = plan(given, seed, u32(effort), kept)
  stays = expect_sound(world, pins, given, planned)
  told = changed_papers(given, kept, planned.lists).map(change => {
    "{change.paper.0} {change.paper.1}: {place_text(change.was)}, {place_text(change.now)}"
  })

  expect told.sorted() == world.differences(past, stays).sorted()
  departed = departures(given, kept, planned.lists)
  for course, was in past {
    own = stays.filter(stay => stay.course == course)
    others = stays.filter(stay => stay.course != course)
    cause = departed.first_where(one => given.exams[one.exam].name == "{course}")?.cause
    if world.courses[course].people().is_empty() or was.halls.all(hall => hall is none) {
      expect cause is none
    } else if own.any(stay => stay.start == was.slot.start * 100) {
      reseated = own.count(stay => is_reseated(past, stay))
      expect cause is none
        and world.fewest_reseated(past, others, own, limit: most_papers + 1) == reseated
    } else if cause is some(:blocked(period, found)) {
      expect world.slots()[Int(period)] == was.slot
      expect_reasons(world, given, found, others, course, was.slot, pins[course])
    } else {
      expect cause == :period_gone and not world.slots().has(was.slot)
    }
  }
}

test "any timetable that seats every paper within the rules and pins comes back unchanged" (
  generated: World,
  past: Past,
  is_pinned: [Bool; course_count],
  seed: u8,
  effort: Effort,
) {
  // Just those are enrolled whose kept seats suit the ones before. The rest have withdrawn.
  var world = generated.each_way(), stays = List<Stay>(), pins = no_pins
  for course, was in past {
    world.courses[course].takers = [false; person_count]
    if not world.slots().has(was.slot) { continue }
    if is_pinned[course] { pins[course] = was.slot }
    if was.slot.minutes < world.courses[course].length.minutes { continue }
    for person in all_people {
      added = world.stay(person, course, was.halls[person] else continue, was.slot)
      if added.hall == gone_hall or not world.has_room_for(stays, added) { continue }
      if stays.any(stay => world.is_too_close(stay, added)) { continue }
      world.courses[course].takers[person] = true
      stays.push(added)
    }
  }

  given = to_pinned_session(world, pins)
  planned = plan(given, seed, u32(effort), to_kept(past))
  expect Set.of(expect_sound(world, pins, given, planned)) == Set.of(stays)
}

// The pinned papers that are left out, and then the others.
fn papers_left_out(session: Session, planned: Timetable) -> (Int, Int) {
  var pinned = 0, others = 0
  for entry in planned.unplaced {
    papers = session.exams[entry.exam].students.size
    if session.pins.has(entry.exam) { pinned += papers } else { others += papers }
  }

  (pinned, others)
}

// Up to 24 exams in three days, which is too many for the search to be sure of the best plan.
fn tight_session(edit rng: Rng) -> Session {
  starts = [10, 11, 12].flat_map(day => ["09", "13", "17"].map(hour => "2027-05-{day},{hour}:00"))
  lengths = [90, 120, 180]
  people = List.filled_by(40, at => "{at}")
  exams = List.filled_by(rng.between(12, 24), at => {
    "{at},{lengths[rng.below(3)]},{rng.sample(people, 2 + rng.below(7)).join(" ")}"
  })

  periods = starts.map(start => "{start},{number(start[11..13]) + 3}:00")
  pins = List.filled_by(rng.below(5), exam => "{exam},{starts[rng.below(9)]}")
  loans = List.filled_by(rng.below(5), _ => "{rng.below(2)},{starts[rng.below(9)]}")
  given = sample(periods.map(row => row[..]), "0,6,N;1,9,N", exams.join(";"), break_minutes: 90)
  with_loans(with_pins(given, pins.join(";")), loans.join(";"))
}

test "a revision never leaves out more than a first run, whatever was kept and at any effort" (
  drawn: u16,
  seed: u8,
  effort: Effort,
) {
  var rng = random.new(drawn)
  (before, given) = (tight_session(edit rng), tight_session(edit rng))
  source = if each(false, true) { before } else { given }
  kept = input.read_kept("kept.csv", report.as_csv(source, plan(source, drawn, effort: 5)))
  expect papers_left_out(given, plan(given, seed, u32(effort), kept))
    <= papers_left_out(given, plan(given, seed, u32(effort)))
}
