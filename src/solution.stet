// Sets out a forced win as a tree, with a line for each reply.
import geometry/bridges { Bridge }
import geometry/grid { Player }
import notation/names { cell_name, cell_names, player_name }
import search/plans { ForcedWin, Plan, Sequel }

type Writer { attacker: Player, text: Text = "", bridges: List<Bridge> = [] }

pub fn describe(win: ForcedWin) -> Text {
  var writer = Writer { attacker: win.position.to_move }
  writer.add_move(win.plan)
  writer.add_replies(win.first_replies(), 1)
  writer.add_bridge_list()
  writer.text
}

// Finishes the current line with the plan's move, and any bridges that it leaves to fill.
fn Writer.add_move(edit self, plan: Plan) {
  @text.add("{player_name(@attacker)} {cell_name(plan.move)}")
  :fill(bridges) = plan.then else return @text.add("\n")
  @text.add("{ending(bridges)}\n")

  // Two carriers only ever make one bridge, though it can be crossed from either end.
  for bridge in bridges {
    if not @bridges.any(known => known.carriers == bridge.carriers) { @bridges.push(bridge) }
  }
}

fn Writer.add_replies(edit self, sequel: Sequel, level: Int) {
  :answer(replies, otherwise) = sequel else return
  for reply in replies {
    @add_reply(cell_names(reply.defences.list()), reply.plan, level)
  }

  @add_reply("elsewhere", otherwise, level)
}

fn Writer.add_reply(edit self, defences: Str, plan: Plan, level: Int) {
  @text.add("{"  ".repeat(level)}if {player_name(@attacker.opponent)} {defences}: ")
  @add_move(plan)
  @add_replies(plan.then, level + 1)
}

fn Writer.add_bridge_list(edit self) {
  if @bridges.is_empty() { return @text.add("\nIt relies on no bridges.\n") }

  @text.add("\nBridges relied on (answer a stone in one carrier with the other):\n")
  for bridge in @bridges {
    far_end = match bridge.far_end {
      :stone(cell) => cell_name(cell)
      :edge(edge) => "the {edge.name} edge"
    }

    @text.add("  {carrier_names(bridge)} joins {cell_name(bridge.stone)} to {far_end}\n")
  }
}

fn ending(bridges: [Bridge]) -> Text {
  if bridges.is_empty() { return " connects" }
  ", then fills {bridge_names(bridges)}"
}

pub fn bridge_names(bridges: [Bridge]) -> Text {
  bridges.map(bridge => carrier_names(bridge)).join(" ")
}

fn carrier_names(bridge: Bridge) -> Text {
  "{cell_name(bridge.carriers.0)}/{cell_name(bridge.carriers.1)}"
}
