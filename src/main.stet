// Reads the command line and the lab file, and saves and prints what the rehearsal found.
import cli
import io
import system
import ./frame
import ./lab { Lab, Minutes }
import ./rehearsal { Rehearsal, rehearse }
import ./report
import ./trial
import ./worksheet

// Rehearses a paper chromatography lesson: finds the liquid and the stopping time that best tell
// the pens in the file LAB apart, and saves frames, a worksheet and its key in the folder OUT.
data Options {
  lab: cli.File,
  out: cli.File,
  minutes: Minutes = 20,  // the longest that the class can wait
  mystery: Text?,         // the pen to use as the mystery, in place of the hardest fair one
}

Options is cli.Cli { lab as "LAB", out as "OUT", mystery as "--mystery PEN" }

// The ways that a run can fail. Each one holds the message for the user.
type Failure = no_mystery(Text) | bad_input(Text) | write_failed(Text)

fn read_lab(file: cli.File) -> Lab {
  text = io.read_text(file.path()) catch e { fail Failure.bad_input(e.unquoted().text()) }
  lab.parse(text) catch mistake {
    place = if mistake.line is some(line) { "{file.text()}:{line}" } else { "{file.text()}" }
    fail Failure.bad_input("{place}: {mistake.message}")
  }
}

fn find_pen(listed: Lab, name: Str) -> Size {
  listed.pens.find_where(pen => lab.is_same_name(pen.name, name))
    else fail Failure.bad_input("there's no pen named \"{name}\"")
}

// An earlier run's worksheet goes first, and the new one is saved last, so that a worksheet is
// never left beside another run's answer key.
fn save(rehearsal: Rehearsal, key: Str, folder: Path) {
  sheet: Path = "{folder}/worksheet.svg"
  io.make_folders(folder)
  _lock = io.lock("{folder}/")
  io.remove(sheet)
  save_frames(rehearsal, "{folder}/frames")
  io.save("{folder}/answer-key.txt", key)
  if rehearsal.puzzle is some(puzzle) {
    io.save(
      sheet,
      worksheet.svg(rehearsal.lab.pens, puzzle, rehearsal.liquid_name(), rehearsal.best.stop),
    )
  }
}

// Runs the best trial again, and saves each frame as it's drawn.
fn save_frames(rehearsal: Rehearsal, folder: Path) {
  io.make_folders(folder)
  stop = rehearsal.best.stop
  var strips = trial.start(rehearsal.lab, rehearsal.best.liquid)
  for number in 0..=frame.last {
    now = frame.time_of(number, stop)
    looks = trial.looks_at(edit strips, now)
    picture = frame.draw(rehearsal.lab.pens, looks, rehearsal.liquid_name(), now, stop)
    io.save("{folder}/{number.zero_pad(2)}.ppm", picture.ppm(), durable: false)
  }
}

fn run(options: Options) {
  listed = read_lab(options.lab)
  wanted: Size? = if options.mystery is some(name) { find_pen(listed, name) } else { none }
  rehearsal = rehearse(listed, options.minutes, wanted)
  key = report.text(rehearsal)
  save(rehearsal, key, options.out.path()) catch e {
    fail Failure.write_failed(e.unquoted().text())
  }

  io.write_stdout(key) catch e { fail Failure.write_failed("{e}") }

  if rehearsal.puzzle is none {
    fail Failure.no_mystery(
      if wanted is some(pen) {
        "{listed.pens[pen].name} can't be told apart in the clearest trial, so it can't be the mystery"
      } else {
        "no pen can be told from all the others, so there's no mystery"
      }
    )
  }
}

// Prints the message on standard error, with any control characters escaped, and returns the code.
fn report_error(exit_code: u8, message: Str) -> u8 {
  io.report(exit_code, "inkclimb: {system.unquoted_line(message)}")
}

fn main() -> u8 {
  options = cli.read<Options>("inkclimb") catch e { return cli.report(e) }
  run(options) catch failure {
    return match failure {
      :no_mystery(message) => report_error(1, message)
      :bad_input(message) => report_error(2, message)
      :write_failed(message) => report_error(3, message)
    }
  }

  0
}
