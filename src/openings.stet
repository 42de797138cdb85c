// What the finished room lists leave free for one more exam.
import ./reasons { is_lent, keeps_out, length_of, room_seats, start_of }
import ./session { ExamId, Session }
import ./timetable { RoomList }

// What one room has to offer at the start of a period.
data Opening {
  seats: Int,
  lengths: List<Int>,  // Of the exams that start there then.
  free_minutes: Int?,  // How long it is until a later exam or a loan needs the room.
}

pub type Openings {
  pub readonly session: read Session,
  pub readonly lists: [RoomList],
  pub readonly start: Int,
  rooms: List<Opening>,
}
  claim @rooms.size == @session.rooms.size
  claim every room, opening in @rooms { is_opening(@session, @lists, @start, room, opening) }

pub fn Openings.new(session: Session, lists: [RoomList], start: Int) -> Openings {
  rooms = List.filled_by(session.rooms.size, room => opening_of(session, lists, start, room))
  Openings { session, lists, start, rooms }
}

pub spec fn Openings.is_for(self, session: Session, lists: [RoomList], start: Int) -> Bool {
  identical(@session, session) and identical(@lists, lists) and @start == start
}

// The seats at this site that the exam could have for `stay` minutes.
pub fn Openings.seats_at(self, site: Size, exam: ExamId, stay: Int) -> Int {
  claim result == reasons.site_seats(@session, @lists, exam, @start, stay, site)

  length = @session.exams[exam].minutes
  var seats = 0
  for at, room in @session.rooms {
    if Int(room.site) == site { seats += @rooms[at].seats_for(length, stay) }
  }

  seats
}

pub fn Openings.most_at_a_site(self, exam: ExamId, stay: Int) -> Int {
  claim result == reasons.most_seats(@session, @lists, exam, @start, stay)

  var most = 0
  for site in 0..@session.sites.size { most = max(most, @seats_at(site, exam, stay)) }

  most
}

pub fn largest_site(session: Session) -> Int {
  claim result == reasons.largest_site(session)

  var most = 0
  for site in 0..session.sites.size {
    most =
      max(most, session.rooms.filter(room => Int(room.site) == site).sum(room => Int(room.seats)))
  }

  most
}

fn Opening.seats_for(self, length: Int, stay: Int) -> Int {
  is_needed = @free_minutes is some(free) and free < stay
  if is_needed or @lengths.any(other => other != length) { 0 } else { @seats }
}

spec fn is_opening(
  session: Session,
  lists: [RoomList],
  start: Int,
  room: Int,
  opening: Opening,
) -> Bool {
  every exam: ExamId {
    every stay: Int {
      if Int(exam) < session.exams.size {
        opening.seats_for(session.exams[exam].minutes, stay)
          == room_seats(session, lists, exam, start, stay, room)
      }
    }
  }
}

fn opening_of(session: Session, lists: [RoomList], start: Int, room: Size) -> Opening {
  claim is_opening(session, lists, start, room, result)

  var free_minutes = minutes_until_lent(session, start, room)
  var lengths = List<Int>(), taken = 0, is_busy = free_minutes == 0
  for at, list in lists {
    invariant taken
      == lists[..at]
        .filter(list => Int(list.room) == room and start_of(session, Int(list.period)) == start)
        .sum(list => list.students.size)
    invariant every exam: ExamId {
      every stay: Int {
        (is_busy
            or (free_minutes is some(free) and free < stay)
            or any other in lengths { other != length_of(session, exam) })
          == (is_lent(session, room, start, stay) or any done in lists[..at] {
            Int(done.room) == room and keeps_out(session, done, exam, start, stay)
          })
      }
    }

    if Int(list.room) != room { continue }
    gap = list.period.start - start
    if gap > 0 {
      free_minutes = min(free_minutes else gap, gap)
    } else if gap == 0 {
      lengths.push(list.exam.minutes)
      taken += list.students.size
    } else if list.students.any(student => -gap < session.minutes_allowed(list.exam, student)) {
      is_busy = true
    }
  }

  Opening {
    seats: if is_busy { 0 } else { session.rooms[room].seats - taken },
    lengths,
    free_minutes,
  }
}

fn minutes_until_lent(session: Session, start: Int, room: Size) -> Int? {
  claim every stay: Int {
    is_lent(session, room, start, stay) == (result is some(gap) and (gap == 0 or gap < stay))
  }

  var soonest: Int? = none
  for loan in session.loans {
    gap = loan.period.start - start
    if Int(loan.room) == room and gap >= 0 { soonest = min(soonest else gap, gap) }
  }

  soonest
}
