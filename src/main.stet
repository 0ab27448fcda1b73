import cli
import io
import system
import geometry/grid { Cell }
import geometry/positions { Position }
import notation/reader { read_record }
import notation/record { Record }
import search/analysis { fewest_moves, forced_win, longest_defences, winning_moves }
import search/attacks { Depth }
import search/combined_search { CombinedSearch }
import search/rules { game_at }
import ./report
import ./review { review_game }

// Analyzes a position in 11 by 11 Hex.
data Options {
  file: cli.FileOrDash?,  // the position, which is otherwise read from standard input
  // the most moves that a win may take, from 1 to 9 (3 by default, or 7 with --review or --before)
  depth: Depth?,
  puzzle: Bool,    // check that exactly one first move wins, and exit with 1 if not
  moves: Bool,     // list every move that keeps a win alive
  defences: Bool,  // list every defence that holds out longest
  review: Bool,    // list the game's mistakes, and what was better
  before: Int?,    // go back to just before move N, counting each stone, swap or resignation from 1
}
  where not (review and (before is not none or puzzle or moves or defences)),
    "--review can't be used with --before, --puzzle, --moves or --defences"

Options is cli.Cli {
  file as "FILE", depth as "-d --depth N", before as "--before N"
}

// Looking back at a game needs a deeper search, since 3 sees only its last few moves.
fn Options.search_depth(self) -> Depth {
  @depth else (if @review or @before is not none { 7 } else { 3 })
}

data Answer { text: Text, is_bad_puzzle: Bool }

// The options ask about a move that the record doesn't have.
type Refusal = no_such_move(number: Int, move_count: Int) | no_stones

fn Refusal.message(self) -> Text {
  match self {
    :no_such_move(number, count) =>
      "there's no move {number}: moves are counted one at a time from 1, and the record has {count}"
    :no_stones => "there's nothing to review, since no stone is played"
  }
}

const bad_puzzle: u8 = 1
const bad_input: u8 = 2
const lost_output: u8 = 3

fn read_input(file: cli.FileOrDash?) -> List<u8> {
  input = io.reader_or_stdin(file?.path())
  input.read_all()
}

// Nobody has won yet, and exactly one first move wins within the depth.
spec fn is_sound_puzzle(position: Position, depth: Int) -> Bool {
  not position.is_over() and any move: Cell { game_at(position).is_only_solution(move, depth) }
}

fn answer_about(record: Record, options: Options) -> Answer fails Refusal {
  if options.review {
    if not record.turns.any(turn => turn.move is :stone(_)) { fail Refusal.no_stones }
    return Answer { text: reviewed(record, options.search_depth()), is_bad_puzzle: false }
  }

  number = options.before else return analyze(record.final_position, options)
  position =
    record.position_before(number) else fail Refusal.no_such_move(number, record.turns.size)
  analyze(position, options)
}

fn reviewed(record: Record, depth: Depth) -> Text {
  position = record.final_position
  ending = if position.victory() is some(victory) {
    report.victory(position, victory)
  } else {
    report.open_game(position)
  }

  ending + report.game_review(record.turns, depth, review_game(record.turns, depth))
}

fn analyze(position: Position, options: Options) -> Answer {
  claim result.is_bad_puzzle
    == (options.puzzle and not is_sound_puzzle(position, options.search_depth()))

  if position.victory() is some(victory) {
    return Answer { text: report.victory(position, victory), is_bad_puzzle: options.puzzle }
  }

  depth = options.search_depth()
  var search = CombinedSearch(), sections = List<Text>(), is_bad_puzzle = false
  if options.puzzle or options.moves {
    wins = winning_moves(edit search, position, depth)
    spec game = game_at(position)
    prove if wins.size == 1 { game.is_only_solution(wins[0].move, depth) }
    prove if wins.size > 1 {
      game.wins_by(wins[0].move, depth) and game.wins_by(wins[1].move, depth)
    }

    is_bad_puzzle = options.puzzle and wins.size != 1
    if options.puzzle { sections.push(report.puzzle(position, depth, wins)) }
    if options.moves { sections.push(report.winning_moves(position, depth, wins)) }
  }

  if options.defences {
    sections.append(defence_sections(edit search, position, depth))
  }

  if sections.is_empty() {
    sections.push(report.forced_win(position, depth, forced_win(position, depth)))
  }

  Answer { text: report.open_game(position) + sections.join("\n"), is_bad_puzzle }
}

// If the side to move has a win, it's the opponent who defends, against each quickest first move.
fn defence_sections(edit search: CombinedSearch, position: Position, depth: Depth) -> List<Text> {
  proved require not position.is_over()

  quickest = fewest_moves(edit search, position, depth)
    else return [report.defences(position, depth, longest_defences(edit search, position, depth))]

  var sections = List<Text>()
  for win in winning_moves(edit search, position, quickest) {
    var section = report.headline(position, win)
    if win.moves > 1 {
      next = position.after(win.move)
      prove not game_at(position).after_move(win.move).has_no_defence(win.moves - 2)
      section += report.defences(next, depth, longest_defences(edit search, next, depth))
    }

    sections.push(section)
  }

  sections
}

fn report_error(exit_code: u8, message: Str) -> u8 {
  io.report(exit_code, "hex: {system.unquoted_line(message)}")
}

fn main() -> u8 {
  options = cli.read<Options>("hex") catch e { return cli.report(e) }
  input = read_input(options.file) catch e { return report_error(bad_input, "{e}") }
  record = read_record(input.utf8_lossy()) catch e { return report_error(bad_input, e.message()) }

  answer = answer_about(record, options) catch e { return report_error(bad_input, e.message()) }
  io.with_stdout(add => add(answer.text)) catch e {
    return report_error(lost_output, "the output is incomplete: {e}")
  }

  if answer.is_bad_puzzle { bad_puzzle } else { 0 }
}
