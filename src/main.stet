import cli
import io
import system
import notation/reader { read_position }
import ./report

// Analyzes a position in 11 by 11 Hex.
data Options {
  file: cli.FileOrDash?,  // the position, which is otherwise read from standard input
}

Options is cli.Cli { file as "FILE" }

const bad_input: u8 = 2
const lost_output: u8 = 3

fn read_input(file: cli.FileOrDash?) -> List<u8> {
  input = io.reader_or_stdin(file?.path())
  input.read_all()
}

fn report_error(exit_code: u8, message: Str) -> u8 {
  io.report(exit_code, "hex: {system.unquoted_line(message)}")
}

fn main() -> u8 {
  options = cli.read<Options>("hex") catch e { return cli.report(e) }
  input = read_input(options.file) catch e { return report_error(bad_input, "{e}") }
  position = read_position(input.utf8_lossy()) catch e {
    return report_error(bad_input, e.message())
  }

  output = if position.victory() is some(victory) {
    report.victory(position, victory)
  } else {
    report.open_game(position)
  }

  io.with_stdout(add => add(output)) catch e {
    return report_error(lost_output, "the output is incomplete: {e}")
  }

  0
}
