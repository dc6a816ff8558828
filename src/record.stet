// A game written down as plain text: its map, its players, and a line for each turn.
import ./game { Move }
import ./grid
import ./referee { Turn }
import ./session { Player, Session }
import ./view { pod_name }

pub type Record {
  pub readonly seed: u64,
  pub readonly players: List<Player>,
  pub readonly turns: List<Turn> = [],
}

// Records a session that's being played on the map with this seed.
pub fn Record.of(seed: u64, session: Session) -> Record {
  Record { seed, players: session.players, turns: session.referee.turns() }
}

pub fn Record.text(self) -> Text {
  var text = "map {@seed}\nplayers {@players.map(player => player.name).join(" ")}\n"
  for turn in @turns {
    var actions = turn.moves.map(move => move_text(move))
    if turn.is_ended { actions.push("done") }
    text.add("{pod_name(turn.pod)}: {actions.join(", ")}\n")
  }

  text
}

fn move_text(move: Move) -> Text { "{grid.name(move.from)} {grid.name(move.to)}" }
