// A game as a conversation: each line that's typed gets an answer, and then a prompt for the next.
import ./command { Command, is_yes }
import ./computer
import ./forest { Level }
import ./game {
  Drop, Game, Move, Risk, continues, has_way_to_river, is_same_turn, legal_moves_stand, pod_to_move,
}
import ./grid { Square }
import ./narration
import ./referee {
  Action, Foul, Referee, Reply, Request, Turn, has_played, is_allowed, is_foul_of, is_risk,
  is_risky,
}
import ./view { Style }

pub type Player = human | computer

pub type Session {
  pub readonly referee: Referee,
  pub readonly players: List<Player>,
  style: Style,
  has_quit: Bool = false,
}
  claim @players.size == @referee.game.pod_count
  claim every method {
    continues(@referee.game, old @referee.game) and @players == old @players
  }

// A session has no file, so it passes on the name that a `save` asks for.
pub data Answer { lines: List<Text>, save_as: Text? = none }

spec fn is_persons_turn(players: [Player], game: Game) -> Bool {
  players.get(pod_to_move(game)) == :human
}

pub spec fn Session.awaits_a_person(self) -> Bool {
  @referee.game.level == 0 or is_persons_turn(@players, @referee.game)
}

// A person's turn may be ended for them only if they have no dolphins, or if it's the last round
// and no dolphin of any pod is left to save. One that they've begun is theirs to finish or undo.
spec fn may_pass_over(game: Game) -> Bool {
  if not game.moves.is_empty() { return false }
  (every each in game.dolphins { each.pod != pod_to_move(game) })
    or (game.level <= 1 and every each in game.dolphins {
      has_way_to_river(game.forest, game.level - 1, each.square)
    })
}

spec fn is_passing_over(game: Game, request: Request) -> Bool {
  request is :act(:line(turn))
    and turn.moves.is_empty()
    and turn.is_ended
    and may_pass_over(game)
    and not is_risky(game, :end_turn)
}

// The lines name every risk of the action, and then ask whether to go ahead.
pub spec fn warns_of(lines: [Text], game: Game, action: Action) -> Bool {
  (every risk: Risk {
    if is_risk(game, action, risk) { narration.names_risk(lines, risk) }
  }) and narration.ends_with_question(lines, action)
}

pub fn Session.new(take game: Game, take players: List<Player>, style: Style = :plain) -> Session {
  require players.size == game.pod_count
  proved require game.moves.is_empty()
  claim identical(result.referee.game, game) and result.referee.question is none
  claim result.players == players

  Session { referee: Referee(game), players, style }
}

pub fn Session.is_finished(self) -> Bool { @has_quit or @referee.game.is_over() }

// Plays a turn that nobody typed: a record's, the computer's, or one that's passed over. It goes
// through the same referee as a person's line, but needs no warning.
pub fn Session.follow(edit self, turn: Turn) -> Drop? {
  proved require @referee.question is none
  claim @referee.question is none

  // It's played exactly when the rules allow it, and is otherwise refused for its first fault.
  claim succeeds == is_allowed(old @referee.game, :line(turn))
  claim if fails Foul(foul) { is_foul_of(foul, old @referee.game, turn) }
  claim if succeeds { has_played(@referee.game, old @referee.game, turn, result) }

  // The turn then stands just as it was written.
  claim if succeeds and old @referee.game.moves.is_empty() {
    if turn.is_ended {
      @referee.ended == old @referee.ended + [turn] and @referee.game.moves.is_empty()
    } else {
      @referee.ended == old @referee.ended and @referee.game.moves == turn.moves
    }
  }

  proof legal_moves_stand(@referee.game, turn.moves)
  var reply = @referee.handle(:act(:line(turn)))
  if reply is :warned(_) { reply = @referee.handle(:agree) }
  if reply is :line_refused(foul) { fail foul }
  if reply is :line_played(_, drop) { drop } else { none }
}

pub fn Session.start(edit self) -> List<Text> {
  proved require @referee.question is none
  claim @referee.question is none and @awaits_a_person()
  claim before Referee.handle(now, request) {
    if is_persons_turn(old @players, now.game) { is_passing_over(now.game, request) }
  }

  [@seats()] + @begin_turn()
}

// Plays recorded turns, and returns what someone watching would see.
pub fn Session.replay(edit self, turns: [Turn]) -> List<Text> {
  proved require @referee.question is none

  var lines: List<Text> = [@seats()]
  for turn in turns {
    invariant continues(@referee.game, old @referee.game)

    if @referee.game.turns_taken == 0 { lines.append(@board()) }
    lines.push("")
    for move in turn.moves { lines.push("{narration.swim(turn.pod, move)}.") }
    if turn.moves.is_empty() { lines.push(narration.wait(turn.pod)) }
    if @follow(turn) is some(drop) { lines.append(narration.drop(drop)) }
  }

  lines + if @referee.game.is_over() { @ending() } else { ["", narration.unfinished] }
}

fn Session.seats(self) -> Text {
  seats = List.filled_by(@players.size, pod => "{view.pod_name(pod)}: {@players[pod].name}")
  "{seats.join(", ")}."
}

// The request is what a person said, and the game stands as it did then. Nothing but their yes
// agrees for them, and only to the question that was already waiting.
spec fn is_as_said(
  request: Request,
  said: Command?,
  line: Str,
  now: Referee,
  then: Referee,
) -> Bool {
  match request {
    :decline => true
    :agree => is_yes(line) and identical(now, then)
    :act(_) | :undo => said == :play(request) and identical(now.game, then.game)
  }
}

// A question waits exactly when an allowed but risky action was asked for, and that's held back.
spec fn asks_if_risky(after: Referee, before: Referee, said: Command?) -> Bool {
  if said is some(:play(:act(action)))
      and is_allowed(before.game, action)
      and is_risky(before.game, action) {
    after.question?.action == action and identical(after.game, before.game)
  } else {
    after.question is none
  }
}

// At most, a move has been taken back.
spec fn has_played_nothing(after: Referee, before: Referee) -> Bool {
  is_same_turn(after.game, before.game)
    and after.game.moves.is_prefix_of(before.game.moves)
    and after.ended == before.ended
}

spec fn is_mistake(said: Command?, game: Game) -> Bool {
  said is none or (said is some(:play(:act(action))) and not is_allowed(game, action))
}

pub fn Session.answer(edit self, line: Str) -> Answer {
  spec said = command.parse(line, pod_to_move(old @referee.game))

  // While a question waits, a line that neither answers it nor is another command is put off.
  // Otherwise what's typed gets to the referee.
  claim if old @referee.question is not none and said is none | some(:play(:act(_))) {
    identical(self, old self) and result.lines == [narration.answer_first]
  } else {
    asks_if_risky(@referee, old @referee, said)
      and if said is some(:play(request)) {
        any Referee.handle(_, given) returned _ { given == request }
      }
  }

  claim if (old self).awaits_a_person() { @awaits_a_person() }

  // The rest are harms that must never happen. A person's pod does only what they type.
  claim before Referee.handle(now, request) {
    if is_persons_turn(old @players, now.game) {
      is_as_said(request, said, line, now, old @referee) or is_passing_over(now.game, request)
    }
  }

  // While a question waits, only a yes plays anything.
  claim if old @referee.question is not none and not is_yes(line) {
    has_played_nothing(@referee, old @referee)
  }

  // A line that's refused, or isn't understood, changes nothing in the game or in its record.
  claim if is_mistake(said, old @referee.game) {
    identical(@referee.game, old @referee.game) and @referee.ended == old @referee.ended
  }

  typed = command.parse(line, @referee.game.current_pod())

  // Lines that were pasted together go on arriving after one of them is warned of.
  if @referee.question is not none and typed is none | some(:play(:act(_))) {
    return Answer { lines: [narration.answer_first] }
  }

  known = typed
    else return Answer { lines: if line.is_blank() { [] } else { [narration.not_understood] } }

  // Any other command counts as no, so that a later yes can't be a surprise.
  is_canceling = @referee.question is not none and known is not :play(:agree | :decline)
  canceled = if is_canceling { @report(@referee.handle(:decline)) } else { List<Text>() }
  answer = @obey(known)
  Answer { ..answer, lines: canceled + answer.lines }
}

fn Session.obey(edit self, typed: Command) -> Answer {
  claim if (old self).awaits_a_person() { @awaits_a_person() }
  claim if typed is not :play(_) { identical(@referee, old @referee) }
  claim if typed is :play(request) and @referee.question is some(asked) {
    request == :act(asked.action)
  }

  lines: List<Text> = match typed {
    :play(request) => @report(@referee.handle(request))
    :reach(square) => @reach(square)
    :map(none) => @board()
    :map(some(level)) => @look_ahead(level)
    :tree => view.tree(@referee.game)
    :hint => narration.hint(@referee.game)
    :save(name) => return Answer { lines: [], save_as: name }
    :help => [command.help]
    :rules => [command.rules]
    :quit => {
      @has_quit = true
      [narration.unfinished]
    }
  }

  Answer { lines }
}

fn Session.report(edit self, reply: Reply) -> List<Text> {
  proved require @referee.question == if reply is :warned(asked) { some(asked) } else { none }
  claim @referee.question == old @referee.question
  claim if reply is :turn_ended(_) | :line_played(Turn { is_ended: true, .. }, _) {
    @awaits_a_person()
  } else {
    identical(self, old self)
  }

  match reply {
    :refused(reason) => [narration.refusal(reason)]
    :line_refused(foul) => narration.line_refusal(@referee.game.current_pod(), foul)
    :warned(_) => []  // Its warnings are the next prompt.
    :swam(move) => ["{narration.swim(@referee.game.current_pod(), move)}."]
    :turn_ended(drop) => @after_turn(drop)
    :line_played(turn, drop) => {
      swims = turn.moves.map(move => "{narration.swim(turn.pod, move)}.")
      if turn.is_ended { swims + @after_turn(drop) } else { swims }
    }
    :declined => ["Canceled."]
    :nothing_asked => ["There's no question to answer."]
    :undone => ["Your last move is taken back."]
    :nothing_to_undo => ["You haven't moved in this turn."]
  }
}

fn Session.after_turn(edit self, drop: Drop?) -> List<Text> {
  proved require @referee.question is none

  if drop is some(event) { narration.drop(event) + @begin_turn() } else { @begin_turn() }
}

// Plays on until a person has something to decide, or the game is over.
fn Session.begin_turn(edit self) -> List<Text> {
  proved require @referee.question is none
  claim @referee.question is none and @awaits_a_person()
  claim before Referee.handle(now, request) {
    if is_persons_turn(old @players, now.game) { is_passing_over(now.game, request) }
  }

  var lines = List<Text>()
  while not @referee.game.is_over() {
    if @players[@referee.game.current_pod()] is :human and has_choice(@referee.game) {
      return lines + @board()
    }

    // Someone who's only watching sees the map once in each round.
    if not @players.has(:human) and @referee.game.turns_taken == 0 { lines.append(@board()) }
    is_computer = @players[@referee.game.current_pod()] is :computer
    lines.append(@play_turn(if is_computer { computer.plan(@referee.game) } else { List<Move>() }))
  }

  lines + @ending()
}

fn Session.ending(self) -> List<Text> {
  game = @referee.game
  ["", "=== Only the river is left. ==="] + view.scores(game) + [narration.result(game)]
}

// The last drop cuts nothing off, so all that's left in the last round is to save a dolphin, or to
// block a rival's way out.
fn has_choice(game: Game) -> Bool {
  claim result == not may_pass_over(game)
  claim result or not is_risky(game, :end_turn)

  if not game.moves.is_empty() { return true }
  if game.squares_of(game.current_pod()).is_empty() { return false }
  game.level > 1 or game.dolphins.any(dolphin => game.would_strand(dolphin.square))
}

// Ends the turn for the computer, or for a person who's passed over, after these moves.
fn Session.play_turn(edit self, moves: [Move]) -> List<Text> {
  proved require @referee.question is none
  claim @referee.question is none

  turn = Turn { pod: @referee.game.current_pod(), moves, is_ended: true }
  var lines: List<Text> = [""]
  lines.append(narration.planned_swims(@referee.game, moves))
  if moves.is_empty() { lines.push(narration.wait(turn.pod)) }
  drop = @follow(turn) catch _ { panic("the computer plans only legal moves") }
  if drop is some(event) { lines.append(narration.drop(event)) }
  lines
}

fn Session.board(self) -> List<Text> {
  game = @referee.game
  sections: List<List<Text>> = [
    ["", view.heading(game)],
    view.maps(game, game.level - 1, @style),
    view.forecast(game),
    view.scores(game) + narration.turn(game),
  ]
  sections.join([""])
}

fn Session.look_ahead(self, level: Level) -> List<Text> {
  game = @referee.game
  if level > game.level { return ["The water is already below {level}."] }
  view.maps(game, level, @style)
}

fn Session.reach(self, square: Square) -> List<Text> {
  if @referee.game.refusal_to_leave(square) is some(reason) { return [narration.refusal(reason)] }
  narration.destinations(@referee.game, square)
}

// Asks for the next line, unless the game is finished. A waiting question comes with its warnings.
pub fn Session.prompt(self) -> List<Text> {
  claim if @referee.question is some(asked) { warns_of(result, @referee.game, asked.action) }

  if @referee.question is some(asked) { return narration.warning(asked) }
  if @is_finished() { [] } else { [narration.prompt(@referee.game)] }
}
