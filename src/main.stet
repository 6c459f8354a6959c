// scopecheck RECORDS... --groups FILE --log FILE
//
// Reads the three inputs, runs the check and prints what it found.
import cli
import io
import system
import ./experiment { Experiment }
import ./findings { Criteria, Findings }
import ./groups
import ./listing
import ./records
import ./repeats
import ./report
import ./rules
import ./service
import ./sheet { InputError, Sheet }
import ./tolerances { Request }

type Files = List<cli.File> where it.size > 0, "name at least one file of records"

// The upper bound only keeps a limit within what a Duration can hold.
type AgeLimit = Int where 0 <= it <= 10_000_000

// Warns when an experiment's groups differ in microscope settings, session or lamp age as well as
// in treatment. Exits with 0 if there are no warnings, 1 if there are, and 2 for a mistake in the
// input.
data Options {
  records: Files,  // CSV with the columns image, channel and time, and one for each setting
  groups: cli.File,  // CSV with the columns image and group
  log: cli.File,  // the service log, as CSV with the columns date and event
  control: Text?,  // compare each group with this one only
  ignore: List<Text>,  // a column that doesn't affect brightness
  tolerance: List<Text>,  // how far a measured setting may vary, as in power_mw=0.2 or exposure=1%
  lamp_hours: AgeLimit = 50,  // how far lamp_hours may vary within a set
  lamp_days: AgeLimit = 30,  // how many days a set may span, if lamp_hours isn't recorded
  split_sessions: Bool,  // never put two sessions in one set
  only_mine: Bool,  // leave out the images that the groups file doesn't name
  csv: Bool,  // list each image's set as CSV, in place of the report
}

Options is cli.Cli {
  records as "RECORDS"
  groups as "--groups FILE"
  log as "--log FILE"
  control as "--control GROUP"
  ignore as "--ignore COLUMN"
  tolerance as "--tolerance COLUMN=AMOUNT"
}

fn read_sheet(file: cli.File) -> Sheet {
  contents = io.read(file.path()) catch e { fail InputError { message: e.unquoted() } }
  sheet.parse("{file}", contents)
}

// The requests haven't been checked, since that takes the records' settings, and a mistake in one
// is reported after any in the files. But their columns already decide which records are repeats.
fn read_experiment(options: Options, ignored: [Text], requests: [Request]) -> Experiment {
  claim if succeeds {
    experiment.has_the_images_asked_for(result, options.only_mine)
  }

  assignments = groups.read(read_sheet(options.groups))
  if options.control is some(name) and not assignments.names.has(name) {
    fail InputError { message: "--control: there's no group called {name}" }
  }

  sheets = options.records.map(file => read_sheet(file))
  measured = requests.map(request => request.column)
  Experiment(
    repeats.counted_once(records.read(sheets, ignored), measured),
    records.setting_columns(sheets, ignored),
    assignments,
    service.read(read_sheet(options.log)),
    options.only_mine,
  )
}

fn exit_code(channels: [Findings]) -> u8 {
  claim (result == 0) == rules.has_nothing_to_warn_of(channels)

  if channels.any(found => found.has_warnings()) { 1 } else { 0 }
}

fn report_error(code: u8, message: Str) -> u8 {
  io.report(code, "scopecheck: {system.unquoted_line(message)}")
}

spec fn are_asked_for(criteria: Criteria, options: Options) -> Bool {
  criteria.lamp_hours == options.lamp_hours * 1h
    and criteria.lamp_days == options.lamp_days * 24h
    and criteria.splits_sessions == options.split_sessions
    and criteria.control == options.control
}

fn main() -> u8 {
  // What's checked is the experiment that was read, by the limits that were asked for.
  claim before findings.check(checked, asked) {
    (last read_experiment returned read and identical(read, checked))
      and (last cli.read<Options> returned given and are_asked_for(asked, given))
      and (last tolerances.read returned allowed and identical(allowed, asked.tolerances))
  }

  claim before tolerances.read(asked, _, _) {
    last cli.read<Options> returned given
      and asked == given.tolerance.map(option => Request.of(option))
  }

  // Either form of output is written from that experiment, and from what the check found.
  claim before report.write(described, shown) {
    (last read_experiment returned read and identical(read, described))
      and (last findings.check returned found and identical(found, shown))
  }

  claim before listing.write(described, shown) {
    (last read_experiment returned read and identical(read, described))
      and (last findings.check returned found and identical(found, shown))
  }

  // Both have my images, and other people's only if they weren't to be left out.
  claim before report.write(described, shown) {
    last cli.read<Options> returned given
      and rules.lists_my_images(shown, described, given.only_mine)
  }

  claim before listing.write(described, shown) {
    last cli.read<Options> returned given
      and rules.lists_my_images(shown, described, given.only_mine)
  }

  // Apart from --help, which fails the reading of options, it only exits with 0 after a check that
  // found nothing to warn of.
  claim result != 0
    or (cli.read<Options> failed _)
    or (last findings.check returned found and rules.has_nothing_to_warn_of(found))

  options = cli.read<Options>("scopecheck", reject_repeats: true) catch e { return cli.report(e) }
  ignored = options.ignore.map(name => sheet.heading_key(name))
  requests = options.tolerance.map(option => Request.of(option))
  study = read_experiment(options, ignored, requests) catch e { return report_error(2, e.message) }
  allowed = tolerances.read(requests, study.setting_columns, ignored) catch e {
    return report_error(2, e.message)
  }

  criteria = Criteria {
    lamp_hours: options.lamp_hours * 1h,
    lamp_days: options.lamp_days * 24h,
    splits_sessions: options.split_sessions,
    control: options.control,
    tolerances: allowed,
  }

  channels = findings.check(study, criteria)
  output = if options.csv { listing.write(study, channels) } else { report.write(study, channels) }
  io.with_stdout(add => add(output)) catch e {
    return report_error(3, "the output is incomplete: {e.text()}")
  }

  exit_code(channels)
}
