// Writes out a win that the board search has found, as a plan with a reply to each defence.

import geometry/grid { Cell }
import ./attacks { Attack, Moves }
import ./board_search { BoardSearch }
import ./plans { Plan, Reply, Sequel }

// `move` has to begin a win in `moves`.
internal fn write_plan(edit search: BoardSearch, attack: Attack, move: Cell, moves: Moves) -> Plan {
  claim result.move == move

  Plan { move, then: write_sequel(edit search, attack.after_move(move), moves - 1) }
}

fn write_sequel(edit search: BoardSearch, attack: Attack, limit: Moves) -> Sequel {
  if attack.bridges(limit) is some(bridges) { return :fill(bridges) }

  // The threat answers every defence outside its own zone.
  threat = search.quickest_win(attack, limit) else panic("a winning move makes a threat")
  otherwise =
    write_plan(edit search, attack.confined_to(threat.zone), threat.first_move, threat.moves)

  // The weakest defences go first, so that none is grouped under a slower reply than it needs.
  var replies = List<Reply>(), unanswered = threat.zone
  for moves in threat.moves..=limit {
    for defence in unanswered.list() {
      if not unanswered.has(defence) { continue }
      win = search.quickest_win(attack.after_defence(defence), moves) else continue
      defences = unanswered.difference(win.zone)
      plan = write_plan(edit search, attack.confined_to(win.zone), win.first_move, win.moves)
      replies.push(Reply { defences, plan })
      unanswered = unanswered.difference(defences)
    }
  }

  :answer(replies, otherwise)
}
