// The command: reads a session's files, plans it and prints the report.
import cli
import io
import system
import ./days
import ./input
import ./kept { Kept }
import ./notice
import ./planner
import ./reasons
import ./report
import ./rules
import ./session { BreakMinutes, Positive, Session }
import ./sheet { Mistake }
import ./timetable { Timetable }

const exit_unplaced: u8 = 1
const exit_bad_input: u8 = 2
const exit_output_lost: u8 = 3

type Section = summary | changes | unplaced | timetable | hardest | rooms

// Places exams in periods and rooms. FOLDER holds these CSV files, with these headings:
//
//     periods.csv      date,start,end
//     rooms.csv        room,seats,site
//     exams.csv        exam,minutes
//     enrollments.csv  student,exam
//     extra_time.csv   student,percent
data Options {
  folder: cli.File,
  only: List<Section>,               // print just this section
  csv: Bool,                         // print a row for each paper, in place of the report
  pins: cli.File?,                   // hold exams to the periods in this file: exam,date,start
  lent: cli.File?,                   // lend rooms for the periods in this file: room,date,start
  keep: cli.File?,                   // change as little as possible of what --csv printed before
  hardest: Positive = 20,            // how many students with hard days to list
  break_minutes: BreakMinutes = 30,  // the fewest minutes between a student's papers
  effort: u32 = 2000,                // how long to search, in swaps tried for each exam
  seed: Int = 1,                     // another seed gives another timetable
}
  where not csv or only.is_empty(), "--csv can't be used with --only",
    keep is not none or not only.has(:changes), "--only changes needs --keep"

Options is cli.Cli {
  folder as "FOLDER", only as "--only", break_minutes as "--break"
}

fn read_session(options: Options) -> Session {
  folder = options.folder.path()
  files = input.Files {
    periods: io.read_text("{folder}/periods.csv"),
    rooms: io.read_text("{folder}/rooms.csv"),
    exams: io.read_text("{folder}/exams.csv"),
    enrollments: io.read_text("{folder}/enrollments.csv"),
    extra_time: io.read_text("{folder}/extra_time.csv"),
  }

  var session = input.parse(files, options.break_minutes)
  if options.pins is some(file) {
    session.set_pins(input.read_pins(session, file.text(), io.read_text(file.path())))
  }

  if options.lent is some(file) {
    session.set_loans(input.read_loans(session, file.text(), io.read_text(file.path())))
  }

  session
}

fn read_kept(options: Options) -> Kept {
  file = options.keep else return Kept.new()
  input.read_kept(file.text(), io.read_text(file.path()))
}

fn full_report(session: Session, kept: Kept, timetable: Timetable, options: Options) -> Text {
  proved require session.break_minutes == options.break_minutes
  proved require rules.keeps_the_rules(session, timetable)
  proved require reasons.explains_the_unplaced(session, timetable)
  proved require notice.moves_only_if_blocked(session, kept, timetable.lists)

  if options.csv { return report.as_csv(session, timetable) }
  busy_days = days.busy_days(session, timetable)
  wanted = Section.all
    .filter(section => options.only.is_empty() or options.only.has(section))
    .filter(section => section != :changes or options.keep is not none)
  sections = wanted.map(section => match section {
    :summary => report.summary(session, timetable, busy_days)
    :changes => report.changes(session, kept, timetable.lists)
    :unplaced => report.unplaced(session, timetable)
    :timetable => report.schedule(session, timetable)
    :hardest => report.hardest_days(session, busy_days, options.hardest)
    :rooms => report.room_lists(session, timetable)
  })

  sections.join("\n")
}

fn complain(exit_code: u8, message: Str) -> u8 {
  io.report(exit_code, "timetable: {system.unquoted_line(message)}")
}

fn main() -> u8 {
  options = cli.read<Options>("timetable", reject_repeats: true) catch e { return cli.report(e) }
  (given, kept) = (read_session(options), read_kept(options)) catch e {
    return complain(exit_bad_input, match e {
      Mistake(mistake) => "{mistake.file}, line {mistake.line}: {mistake.message}"
      io.Error(error) => "{error.unquoted()}"
    })
  }

  planned = planner.plan(given, options.seed, options.effort, kept)
  io.write_stdout(full_report(given, kept, planned, options)) catch e {
    return complain(exit_output_lost, "the output is incomplete: {e}")
  }

  if planned.unplaced.is_empty() { return 0 }
  complain(exit_unplaced, "{planned.unplaced.size.with_noun("exam", "exams")} couldn't be placed")
}
