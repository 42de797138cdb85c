import ./report
import ./samples { afternoon, lists_of, morning, published, sample, with_pins }

fn college() -> Session {
  sample([morning, afternoon], "Hall,3,N;Gym,3,N", "Math,60,bo ann;Art,90,ann;Latin,60,", "bo,50")
}

fn printed(session: Session, was: Str, now: Str) -> Text {
  report.changes(session, published(was), lists_of(session, now))
}

test "a paper with the same start and room isn't listed, however it was spelled" {
  was = "ANN,math,2027-05-10,9:00,HALL;bo,Math,2027-05-10,09:00,gym"
  expect printed(college(), was, "Math 0 Hall ann; Math 0 Gym bo") == "CHANGES\nNone.\n"
}

test "new, moved, withdrawn and unplaced papers are listed, by student and then exam" {
  was = "Zoe,Latin,2027-05-09,9:00,Loft;ZOE,art,2027-05-10,9:00,Gym;ANN,ART,2027-05-10,9:00,Gym;"
    + "ann,Math,2027-05-10,9:00,Gym"
  expect printed(college(), was, "Math 0 Hall bo ann") == """
    CHANGES
    Student  Exam   Was                         Now
    Zoe      Art    Mon 2027-05-10 09:00, Gym   none
    Zoe      Latin  Sun 2027-05-09 09:00, Loft  none
    ann      Art    Mon 2027-05-10 09:00, Gym   none
    ann      Math   Mon 2027-05-10 09:00, Gym   Mon 2027-05-10 09:00, Hall
    bo       Math   none                        Mon 2027-05-10 09:00, Hall

    Art can't stay at Mon 2027-05-10 09:00
      clashes with Math for ann

    """
}

test "an exam isn't blocked by its own new place" {
  given = sample([morning, afternoon], "Hall,1,N", "Math,180,ann", "ann,50")
  kept = published("ann,Math,2027-05-10,9:00,Hall")
  lists = lists_of(given, "Math 1 Hall ann")
  expect departures(given, kept, lists).map(one => copy one.cause) == [:blocked(PeriodId(0), [])]
  expect not are_all_needed(given, kept, lists)
}

test "a period that has gone is the only reason, even for a pinned exam" {
  given = with_pins(college(), "Math,2027-05-10,13:00;Art,2027-05-10,9:00")
  was = "ann,Math,2027-05-10,12:30,Hall;ann,Art,2027-05-10,13:00,Hall"
  expect printed(given, was, "Math 1 Hall bo ann; Art 0 Hall ann").ends_with("""

    Art can't stay at Mon 2027-05-10 13:00
      is pinned to another period

    Math can't stay at Mon 2027-05-10 12:30
      the period is no longer listed

    """)
}
