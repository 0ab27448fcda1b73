// Sets out a forced win as a tree, with a line for each reply.
import geometry/bitboard { Cells }
import geometry/bridges { Bridge }
import geometry/grid { Player }
import notation/names { cell_name, cell_names, player_name }
import search/plans { ForcedWin, Plan }

type Writer { attacker: Player, text: Text = "", bridges: List<Bridge> = [] }

pub fn describe(win: ForcedWin) -> Text {
  var writer = Writer { attacker: win.position.to_move }
  writer.add_plan(win.plan, 0)
  if win.plan.then is :fill(bridges) { writer.add_bridge_replies(bridges) }
  writer.add_bridge_list()
  writer.text
}

// Finishes the current line with the plan's move, and puts its replies below that.
fn Writer.add_plan(edit self, plan: Plan, level: Int) {
  @text.add("{player_name(@attacker)} {cell_name(plan.move)}")
  match plan.then {
    :fill(bridges) => {
      @text.add("{ending(bridges)}\n")

      // Two carriers only ever make one bridge, though it can be crossed from either end.
      for bridge in bridges {
        if not @bridges.any(known => known.carriers == bridge.carriers) { @bridges.push(bridge) }
      }
    }
    :answer(replies, otherwise) => {
      @text.add("\n")
      for reply in replies { @add_reply(reply.defences, reply.plan, level + 1) }
      @add_reply(none, otherwise, level + 1)
    }
  }
}

// With no defences, this is the reply to all those that weren't listed.
fn Writer.add_reply(edit self, defences: Cells?, plan: Plan, level: Int) {
  cells = if defences is some(listed) { cell_names(listed.list()) } else { "elsewhere" }
  @text.add("{"  ".repeat(level)}if {player_name(@attacker.opponent)} {cells}: ")
  @add_plan(plan, level)
}

// The first move gets a reply to each defence, even if they all follow from the rule for bridges.
fn Writer.add_bridge_replies(edit self, bridges: [Bridge]) {
  first = bridges.first() else return
  for bridge in bridges {
    rest = bridges.filter(other => other != bridge)
    (a, b) = bridge.carriers
    @add_reply(Cells.only(a), Plan { move: b, then: :fill(rest) }, 1)
    @add_reply(Cells.only(b), Plan { move: a, then: :fill(rest) }, 1)
  }

  @add_reply(none, Plan { move: first.carriers.0, then: :fill(bridges[1..]) }, 1)
}

fn Writer.add_bridge_list(edit self) {
  if @bridges.is_empty() { return @text.add("\nIt relies on no bridges.\n") }

  @text.add("\nBridges relied on (answer a stone in one carrier with the other):\n")
  for bridge in @bridges {
    far_end = match bridge.far_end {
      :stone(cell) => cell_name(cell)
      :edge(edge) => "the {edge.name} edge"
    }

    @text.add("  {carrier_names(bridge)} joins {cell_name(bridge.stone)} to {far_end}\n")
  }
}

fn ending(bridges: [Bridge]) -> Text {
  if bridges.is_empty() { return " connects" }
  ", then fills {bridges.map(bridge => carrier_names(bridge)).join(" ")}"
}

fn carrier_names(bridge: Bridge) -> Text {
  "{cell_name(bridge.carriers.0)}/{cell_name(bridge.carriers.1)}"
}
