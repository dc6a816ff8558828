// A game written down as plain text: its map, its players, and a line for each turn.
import unicode
import ./command
import ./forest { top_level }
import ./game { Game, PodCount, Refusal, has_full_pods, moves_per_turn, swim_range }
import ./referee { Foul, Turn }
import ./session { Player, Session }
import ./view { Style, pod_name }

pub type Round = Int where 1 <= it <= top_level

// Every turn in a Record has been played once, so it can be played again.
pub type Record {
  pub readonly seed: u64,
  pub readonly players: List<Player>,
  pub readonly turns: List<Turn> = [],
}

pub fn Record.new(seed: u64, take players: List<Player>) -> Record { Record { seed, players } }

// Records a session that's being played on the map with this seed.
pub fn Record.of(seed: u64, session: Session) -> Record {
  Record { seed, players: session.players, turns: session.referee.turns() }
}

// Returns none if the record doesn't reach the start of that round.
pub fn Record.before_round(take self, round: Round) -> Record? {
  count = (round - 1) * @players.size
  if @turns.count(turn => turn.is_ended) < count { return none }
  Record { ..self, turns: @turns[..count] }
}

// Returns none unless there's a player for each pod.
pub fn Record.taken_over(take self, take players: List<Player>) -> Record? {
  if players.size == @players.size { Record { ..self, players } } else { none }
}

// Returns a session that stands at the record's end, and has yet to start.
pub fn Record.resume(self, style: Style = :plain) -> Session {
  claim result.referee.question is none and has_full_pods(result.referee.game)
  claim result.players == @players

  var session = Session(Game.from_seed(@seed, @players.size), @players, style)
  for turn in @turns {
    _ = session.follow(turn) catch _ { panic("a record's turns are allowed") }
  }

  session
}

pub fn Record.replay(self, style: Style) -> List<Text> {
  var session = Session(Game.from_seed(@seed, @players.size), @players, style)
  session.replay(@turns) catch _ { panic("a record's turns are allowed") }
}

pub fn Record.text(self) -> Text {
  var text = "map {@seed}\nplayers {@players.map(player => player.name).join(" ")}\n"
  for turn in @turns {
    var actions = turn.moves.map(move => move.text())
    if turn.is_ended { actions.push("done") }
    text.add("{pod_name(turn.pod)}: {actions.join(", ")}\n")
  }

  text
}

pub type Problem = no_map | no_players | malformed | unfinished | foul(Foul)

pub data Fault { line_number: Int, problem: Problem }

// Plays each turn as it's read, so that the first line at fault is the one that's reported.
pub fn parse(text: Str) -> Record {
  lower = text.lower_ascii()
  all_lines = lower.lines()
  var lines = Deque<(Int, Str)>()
  for at, line in all_lines {
    if not line.is_blank() { lines.push_back((at + 1, line)) }
  }

  end = (all_lines.size + 1, ""[..])
  (map_at, map_line) = lines.pop_front() else end
  seed = parse_seed(map_line) else fail Fault { line_number: map_at, problem: :no_map }
  (players_at, players_line) = lines.pop_front() else end
  players = parse_players(players_line)
    else fail Fault { line_number: players_at, problem: :no_players }

  var session = Session(Game.from_seed(seed, players.size), players)
  while lines.pop_front() is some((line_number, line)) {
    turn = command.parse_turn(line) else fail Fault { line_number, problem: :malformed }
    _ = session.follow(turn) catch foul { fail Fault { line_number, problem: :foul(foul) } }
    if not turn.is_ended and not lines.is_empty() {
      fail Fault { line_number, problem: :unfinished }
    }
  }

  Record.of(seed, session)
}

fn parse_seed(line: Str) -> u64? {
  ["map", digits] = unicode.words(line) else return none
  digits.to_u64()
}

fn parse_players(line: Str) -> List<Player>? {
  words = unicode.words(line)
  if words.first() != "players" { return none }
  var players = List<Player>()
  for word in words[1..] { players.push(try Player.from_name(word)) }
  if PodCount.of(players.size) is none { none } else { players }
}

pub fn Fault.message(self) -> Text {
  why = match @problem {
    :no_map => "expected the map, as in `map 3`"
    :no_players => "expected 2 to 4 players, as in `players human computer`"
    :malformed => "expected a turn, as in `Rose: b6 a9, done`"
    :unfinished => "this turn has no `done`, but isn't the last"
    :foul(:game_over) => "the game is already over"
    :foul(:out_of_turn) => "it isn't that pod's turn"
    :foul(:too_many_moves(move, reason) | :refused_move(move, reason)) =>
      "{move.text()} isn't allowed, since {refusal_text(reason)}"
  }

  "line {@line_number}: {why}"
}

fn refusal_text(reason: Refusal) -> Text {
  match reason {
    :game_over => "the game is over"
    :no_moves_left => "the pod has made its {moves_per_turn} moves"
    :not_your_dolphin => "the pod has no dolphin there"
    :already_moved => "that dolphin has already moved in this turn"
    :occupied => "a dolphin is already there"
    :dry_land => "that's dry land"
    :out_of_range => "that isn't within {swim_range} steps over water and mud"
  }
}
