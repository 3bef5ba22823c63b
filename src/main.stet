// Reads the command line and the lab file, and saves and prints what the rehearsal found.
import cli
import io
import system
import ./frame
import ./group { Group, GroupCount, max_groups }
import ./lab { Lab, Minutes }
import ./look { Palette }
import ./rehearsal { Rehearsal, rehearse }
import ./replay { are_looks_of, are_strips_of }
import ./report
import ./stopwatch { Seconds }
import ./trial
import ./worksheet

// Rehearses a paper chromatography lesson: finds the liquid and the stopping time that best tell
// the pens in the file LAB apart, and saves frames, a worksheet and its key in the folder OUT.
data Options {
  lab: cli.File,
  out: cli.File,
  minutes: Minutes = 20,  // the longest that the class can wait
  mystery: Text?,         // the pen to use as the mystery, in place of the hardest fair one
  groups: GroupCount?,    // make a worksheet for each of N groups, and answers to mark them by
  gray: Bool,             // draw the worksheets in grays alone, for a black-and-white copier
}

Options is cli.Cli { lab as "LAB", out as "OUT", mystery as "--mystery PEN" }

// Every picture goes through the function whose claims say what it shows.
claim never uses frame.draw except [save_frames]
claim never uses worksheet.svg except [save]
claim never uses save_frames except [save]

// The ways that a run can fail. Each one holds the message for the user.
type Failure = no_mystery(Text) | bad_input(Text) | write_failed(Text)

fn read_lab(file: cli.File) -> Lab {
  text = io.read_text(file.path()) catch e { fail Failure.bad_input(e.unquoted().text()) }
  lab.parse(text) catch mistake {
    place = if mistake.line is some(line) { "{file.text()}:{line}" } else { "{file.text()}" }
    fail Failure.bad_input("{place}: {mistake.message}")
  }
}

fn find_pen(listed: Lab, name: Str) -> Size {
  listed.pens.find_where(pen => lab.is_same_name(pen.name, name))
    else fail Failure.bad_input("there's no pen named \"{name}\"")
}

// Fails if a file that's about to be replaced is the lab file, even through a link.
fn spare_lab(lab_file: cli.File, output: Path) {
  if io.is_same_file(lab_file.path(), output) {
    fail Failure.write_failed("{output}: it's the lab file, so save in another folder")
  }
}

// `owner` is none if the worksheet is for the whole class.
fn sheet_file(folder: Path, owner: Group?) -> Path {
  if owner is some(at) {
    "{folder}/worksheet-{group.letter(at)}.svg"
  } else {
    "{folder}/worksheet.svg"
  }
}

// Removes every worksheet that an earlier run may have left.
fn remove_sheets(folder: Path, lab_file: cli.File) {
  for owner in 0..max_groups {
    lettered = sheet_file(folder, owner)
    spare_lab(lab_file, lettered)
    io.remove(lettered, durable: false)
  }

  // This one syncs the folder even if it's missing, which makes all of the removals durable.
  sheet = sheet_file(folder, none)
  spare_lab(lab_file, sheet)
  io.remove(sheet)
}

// An earlier run's worksheets go first, and the new ones are saved last, so that a worksheet is
// never left beside another run's answer key.
fn save(rehearsal: Rehearsal, key: Str, folder: Path, lab_file: cli.File) {
  proved require key == report.text(rehearsal)

  // Each worksheet is given its own group's puzzle, and the trial that it was judged on.
  claim before worksheet.svg(template, puzzle) {
    template.pens == rehearsal.lab.pens
      and worksheet.svg.calls.size < rehearsal.puzzles.size
      and puzzle == rehearsal.puzzles[worksheet.svg.calls.size]
      and template.liquid_name == rehearsal.lab.liquids[rehearsal.best.liquid].name
      and template.stop == rehearsal.best.stop
  }

  claim before save_frames(shown, _, _) { shown == rehearsal }

  // Nothing is replaced until the old worksheets are gone, even from a disk that loses power.
  claim before io.save(_, _, _) {
    io.remove.calls.size == 27
      and io.remove never failed
      and last io.remove(_, durable) returned _
      and durable
  }

  // A worksheet is only made once its frames and its key are saved.
  claim before worksheet.svg(_, _) {
    save_frames returned _ and any io.save(_, bytes, _) returned _ { bytes == key.bytes }
  }

  // One is made and saved for every puzzle.
  claim if succeeds { worksheet.svg.calls.size == rehearsal.puzzles.size }
  claim if succeeds {
    after worksheet.svg returned page {
      any io.save(_, bytes, _) returned _ { bytes == page.bytes }
    }
  }

  key_file: Path = "{folder}/answer-key.txt"
  io.make_folders(folder)
  _lock = io.lock("{folder}/")
  remove_sheets(folder, lab_file)
  save_frames(rehearsal, "{folder}/frames", lab_file)
  spare_lab(lab_file, key_file)
  io.save(key_file, key)
  template = worksheet.Template.of(rehearsal)
  for puzzle in rehearsal.puzzles {
    sheet = sheet_file(folder, puzzle.owner)
    spare_lab(lab_file, sheet)
    io.save(sheet, worksheet.svg(template, puzzle))
  }
}

// Runs the best trial again, and saves each frame as it's drawn.
fn save_frames(rehearsal: Rehearsal, folder: Path, lab_file: cli.File) {
  // Each frame is drawn from the picked trial's strips, as they are at the time on its clock.
  claim before frame.draw(pens, looks, liquid_name, now, stop) {
    pens == rehearsal.lab.pens
      and liquid_name == rehearsal.lab.liquids[rehearsal.best.liquid].name
      and stop == rehearsal.best.stop
      and are_looks_of(looks, rehearsal.lab, rehearsal.best.liquid, now)
  }

  // There are 61, evenly spaced from the start to the stop, and each is saved once it's drawn.
  claim before frame.draw(_, _, _, now, stop) { now == stop * io.save.calls.size / 60 }
  claim before io.save(_, bytes, _) {
    frame.draw.calls.size == io.save.calls.size + 1
      and last frame.draw returned picture
      and bytes == picture.ppm()
  }

  claim if succeeds { io.save.calls.size == 61 and io.save never failed }

  io.make_folders(folder)
  stop = rehearsal.best.stop
  var strips = trial.start(rehearsal.lab, rehearsal.best.liquid)
  for number in 0..=frame.last {
    invariant any earlier: Seconds {
      are_strips_of(strips, rehearsal.lab, rehearsal.best.liquid, earlier)
    }

    now = frame.time_of(number, stop)
    looks = trial.looks_at(edit strips, now)
    picture = frame.draw(rehearsal.lab.pens, looks, rehearsal.liquid_name(), now, stop)
    file: Path = "{folder}/{number.zero_pad(2)}.ppm"
    spare_lab(lab_file, file)
    io.save(file, picture.ppm(), durable: false)
  }
}

// Only blames the gray if there would have been a mystery in color.
fn why_no_mystery(rehearsal: Rehearsal, wanted: Size?) -> Text {
  if wanted is some(pen) {
    setting = if rehearsal.verdicts[pen].fairness is :only_in_color(_) {
      "gray"
    } else {
      "the clearest trial"
    }

    "{rehearsal.lab.pens[pen].name} can't be told apart in {setting}, so it can't be the mystery"
  } else if rehearsal.verdicts.any(verdict => verdict.fairness is :only_in_color(_)) {
    "no pen can be told from all the others in gray, so there's no mystery"
  } else {
    "no pen can be told from all the others, so there's no mystery"
  }
}

fn run(options: Options) {
  // Nothing is replaced or removed until it's known not to be the lab file, by any name.
  claim before io.save(path, _, _) { io.is_same_file(options.lab.path(), path) returned false }
  claim before io.remove(path, _) { io.is_same_file(options.lab.path(), path) returned false }
  claim never uses files except [files.read, io.make_folders, io.lock, io.save, io.remove]

  listed = read_lab(options.lab)
  wanted: Size? = if options.mystery is some(name) { find_pen(listed, name) } else { none }
  palette: Palette = if options.gray { :gray } else { :color }
  rehearsal = rehearse(listed, options.minutes, wanted, options.groups, palette)
  key = report.text(rehearsal)
  save(rehearsal, key, options.out.path(), options.lab) catch io.Error(e) {
    fail Failure.write_failed(e.unquoted().text())
  }

  io.write_stdout(key) catch e { fail Failure.write_failed("{e}") }

  if rehearsal.puzzles.is_empty() { fail Failure.no_mystery(why_no_mystery(rehearsal, wanted)) }
}

// Prints the message on standard error, with any control characters escaped, and returns the code.
fn report_error(exit_code: u8, message: Str) -> u8 {
  io.report(exit_code, "inkclimb: {system.unquoted_line(message)}")
}

fn main() -> u8 {
  options = cli.read<Options>("inkclimb") catch e { return cli.report(e) }
  run(options) catch failure {
    return match failure {
      :no_mystery(message) => report_error(1, message)
      :bad_input(message) => report_error(2, message)
      :write_failed(message) => report_error(3, message)
    }
  }

  0
}
