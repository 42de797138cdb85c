// The proof says that the audit matches rules.stet. These say that both match what was meant.
import ./samples { afternoon, exam_named, lists_of, morning, sample, with_loans, with_pins }
import ./session { BreakMinutes }
import ./timetable { Unplaced }

fn college(break_minutes: BreakMinutes = 0) -> Session {
  sample(
    [morning, afternoon, "2027-05-11,9:00,10:00"],
    rooms: "A,3,N;B,3,N;C,3,S",
    exams: "Math,180,ann bo;Art,60,ann cy;Law,60,di ed",
    extra_time: "ann,34",
    break_minutes,
  )
}

test "sound timetables pass, and each kind of fault is caught" {
  (expected, text) = each(
    (true, "Math 1 A ann bo; Art 0 A ann cy; Law 2 A di ed"),
    (true, "Math 0 A ann; Math 0 B bo; Art 2 A ann cy; Law 1 B di ed"),
    (true, "Math 1 A ann bo; Art 0 A ann cy; Law 0 A di; Law 0 B ed"),
    (false, "Math 1 A ann bo; Art 1 B ann cy; Law 2 A di ed"),  // a clash
    (false, "Math 0 A ann bo; Art 1 B ann cy; Law 2 A di ed"),  // a clash in extra time
    (false, "Math 0 A ann bo; Art 2 A ann cy; Law 1 A di ed"),  // a room that's still in use
    (false, "Math 1 A ann; Math 0 B bo; Art 0 A ann cy; Law 2 A di ed"),  // two starts
    (false, "Math 1 A ann; Math 1 C bo; Art 0 A ann cy; Law 2 A di ed"),  // two sites
    (false, "Math 1 A ann; Art 0 A ann cy; Law 2 A di ed"),  // a missing student
    (false, "Math 1 A ann cy; Art 0 A ann cy; Law 2 A di ed"),  // the wrong student
    (false, "Math 1 A ann bo cy; Art 0 A ann cy; Law 2 A di ed"),  // one too many
    (false, "Math 1 A ann bo; Art 0 A ann cy; Law 0 A di ed"),  // an overfull room
    (false, "Math 1 A ann bo; Art 0 A ann cy; Law 1 A di; Law 1 B ed"),  // unequal lengths
    (false, "Math 2 B ann bo; Art 0 A ann cy; Law 2 A di ed"),  // a short period
    (false, "Math 1 A ann bo; Art 0 A ann cy"),  // a missing exam
    (false, "Math 1 A ann bo; Math 1 B; Art 0 A ann cy; Law 2 A di ed"),  // a room held for nobody
    (false, "Math 1 A ann; Math 1 A bo; Art 0 A ann cy; Law 2 A di ed"),  // a split in one room
  )
  given = college()
  expect passes(given, Timetable { lists: lists_of(given, text), unplaced: [] }) == expected
}

test "a student needs the whole break, at any site and overnight, and a room needs none" {
  (longest_break, text) = each(
    (159, "Art 0 A ann cy; Math 1 A ann bo; Law 2 A di ed"),  // ann is free from 10:21 to 13:00
    (159, "Art 0 A ann cy; Math 1 C ann bo; Law 2 A di ed"),
    (958, "Law 0 A di ed; Math 1 A ann bo; Art 2 A ann cy"),  // and here from 17:02 to 9:00
  )
  too_long = each(false, true)
  given = college(break_minutes: if too_long { longest_break + 1 } else { longest_break })
  expect passes(given, Timetable { lists: lists_of(given, text), unplaced: [] }) == not too_long
}

test "a pinned exam passes only in its own period" {
  (expected, start) = each((true, "13:00"), (false, "9:00"))
  given = with_pins(college(), "Math,2027-05-10,{start}")
  lists = lists_of(given, "Math 1 A ann bo; Art 0 A ann cy; Law 2 A di ed")
  expect passes(given, Timetable { lists, unplaced: [] }) == expected
}

test "a lent room has no exam in its period, and no extra time from the one before" {
  // ann writes Math until 13:02, and bo until 12:00.
  (expected, loan) = each(
    (false, "A,2027-05-10,9:00"),
    (false, "B,2027-05-10,9:00"),
    (false, "A,2027-05-10,13:00"),
    (true, "B,2027-05-10,13:00"),
    (true, "C,2027-05-10,9:00"),
    (true, "B,2027-05-11,9:00"),
  )
  given = with_loans(college(), loan)
  lists = lists_of(given, "Math 0 A ann; Math 0 B bo; Art 2 A ann cy; Law 1 C di ed")
  expect passes(given, Timetable { lists, unplaced: [] }) == expected
}

test "an unplaced exam needs a blocker for every period" {
  given = college()
  (periods, blocked) = each((3, 3), (3, 2), (2, 2))
  var law = Unplaced { exam: exam_named(given, "Law"), blockers: [] }
  for at in 0..periods {
    law.blockers.push(if at < blocked { [:too_short] } else { [] })
  }

  lists = lists_of(given, "Math 1 A ann bo; Art 0 A ann cy")
  expect passes(given, Timetable { lists, unplaced: [law] }) == (blocked == 3)
}
