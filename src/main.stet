import cli
import io
import system
import ./channel_lists { ChannelList }
import ./choosing
import ./map_file
import ./plan_file
import ./report_file
import ./rewriting { rewrite_channels }

// Maps a floor plan's signal-to-interference ratio, in decibels, and prints it as CSV.
//
// The plan has one item on each line, with lengths in meters:
//
//   grid X1 Y1 X2 Y2 STEP                the area to map
//   noise DBM                            the background noise
//   loss-at-1m DB                        the loss at one meter
//   loss-per-decade DB                   the loss for each tenfold increase in distance
//   transmitter X Y DBM CHANNEL [fixed]  one or more, and a fixed one keeps its channel
//   wall X1 Y1 X2 Y2 DB                  any number
//   opening X1 Y1 X2 Y2 DB               a door or window along a wall, whose loss it replaces
//   usable DB                            the least usable ratio, or 20 if there's no such line
data Options {
  plan: cli.FileOrDash?,  // the floor plan, or standard input if there's none
  report: Bool,  // count each transmitter's usable, weak and jammed spots, in place of the map
  channels: ChannelList?,  // choose among channels such as 1,6,11, and print the plan or its report
}

Options is cli.Cli { plan as "PLAN", channels as "--channels LIST" }

fn read_input(file: cli.FileOrDash?) -> List<u8> {
  io.reader_or_stdin(if file is some(named) { named.path() } else { none }).read_all()
}

fn report_error(exit_code: u8, message: Str) -> u8 {
  io.report(exit_code, "signal-map: {system.unquoted_line(message)}")
}

// Returns the exit code.
fn print(what: Str, write: fn(fn([u8]) fails io.Error) fails io.Error) -> u8 {
  io.with_stdout(add => write(add)) catch e {
    return report_error(3, "the {what} is incomplete: {e}")
  }

  0
}

fn main() -> u8 {
  // No output is begun until the whole plan has been accepted.
  claim before map_file.write(_, _) { plan_file.parse returned _ }
  claim before rewrite_channels(_, _, _) { plan_file.parse returned _ }
  claim before report_file.write(_, _) { plan_file.parse returned _ }

  // A plan that's refused gets exit code 1 and a message.
  claim plan_file.parse never failed or (result == 1 and report_error called)
  claim choosing.choose never failed or (result == 1 and report_error called)

  options = cli.read<Options>("signal-map", reject_repeats: true) catch e { return cli.report(e) }
  input = read_input(options.plan) catch e { return report_error(2, "{e}") }
  parsed = plan_file.parse(input) catch mistake { return report_error(1, mistake.message) }
  plan = parsed.plan
  list = options.channels else {
    if options.report { return print("report", add => report_file.write(plan, add)) }
    return print("map", add => map_file.write(plan, add))
  }

  chosen = choosing.choose(plan, list) catch mistake { return report_error(1, mistake.message) }
  if options.report {
    return print("report", add => report_file.write(plan.with_channels(chosen), add))
  }

  print("plan", add => add(rewrite_channels(input, parsed, chosen)))
}
