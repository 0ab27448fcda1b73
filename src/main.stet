import cli
import io
import system
import geometry/positions { Position }
import notation/reader { read_position }
import search/analysis { Analyst, Depth }
import ./report

// Analyzes a position in 11 by 11 Hex.
data Options {
  file: cli.FileOrDash?,  // the position, which is otherwise read from standard input
  depth: Depth = 3,       // the most moves that a win may take, from 1 to 9
}

Options is cli.Cli { file as "FILE", depth as "-d --depth N" }

const bad_input: u8 = 2
const lost_output: u8 = 3

fn read_input(file: cli.FileOrDash?) -> List<u8> {
  input = io.reader_or_stdin(file?.path())
  input.read_all()
}

fn analyze(position: Position, options: Options) -> Text {
  if position.victory() is some(victory) { return report.victory(position, victory) }

  var analyst = Analyst()
  win = analyst.forced_win(position, options.depth)
  report.open_game(position) + report.forced_win(position, options.depth, win)
}

fn report_error(exit_code: u8, message: Str) -> u8 {
  io.report(exit_code, "hex: {system.unquoted_line(message)}")
}

fn main() -> u8 {
  options = cli.read<Options>("hex") catch e { return cli.report(e) }
  input = read_input(options.file) catch e { return report_error(bad_input, "{e}") }
  position = read_position(input.utf8_lossy()) catch e {
    return report_error(bad_input, e.message())
  }

  output = analyze(position, options)
  io.with_stdout(add => add(output)) catch e {
    return report_error(lost_output, "the output is incomplete: {e}")
  }

  0
}
