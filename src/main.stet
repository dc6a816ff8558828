import cli
import error
import file_changes
import io
import system
import ./command
import ./computer
import ./game { Game, has_full_pods }
import ./majority { max_pods }
import ./record { Record, Round }
import ./referee { Referee }
import ./save_file { SaveFile }
import ./session { Answer, Player, Session, warns_of }
import ./view { Style }

// Dolphins in the Falling Flood: a majority game in a flooded forest.
//
// A saved game is a plain text record that you may edit, with a line such as `Rose: b6 a9, done`
// for each turn. At any prompt, `save NAME` keeps the game in a new file in the current folder.
data Options {
  // who plays or takes over each of 2 to 4 pods; if none are named, human computer or the record's
  players: List<Player>,
  seed: u64?,         // which map to play, or a random one if it's left out
  save: cli.File?,    // keep the game in this new file as it's played
  resume: cli.File?,  // go on with a saved game, and keep it in the same file
  round: Round?,      // with --resume, leave that file alone, and try again from this round
  replay: cli.File?,  // watch a saved game from its start; takes no other argument
}
  where resume is not none or players.size == 0 or 2 <= players.size <= max_pods,
    "name 2 to 4 players",
    seed is none or resume is none, "--seed can't be used with --resume",
    round is none or resume is not none, "--round needs --resume",
    replay is none or (players.is_empty() and seed is none and save is none and resume is none),
    "--replay takes no other argument"

Options is cli.Cli {
  players as "PLAYER",
  seed as "-s --seed N",
  save as "--save FILE",
  resume as "--resume FILE",
  round as "--round N",
  replay as "--replay FILE"
}

// The real game changes only through the session's one referee. The computer plans on copies.
claim never uses Game.swim except [Referee.handle, computer.plan]
claim never uses Game.end_turn except [Referee.handle]
claim never uses Referee.handle except [Session.start, Session.answer, Session.follow]
claim never uses Referee.new except [Session.new]
claim never uses Session.answer except [play]

// There are just two ways to write: make a file whose name is free, or replace the game's own
// whole.
claim never uses files except [files.read, io.save_new, file_changes.Snapshot.replace_if_unchanged]
claim never uses io.save_new except [SaveFile.create]
claim never uses file_changes.Snapshot.replace_if_unchanged except [SaveFile.update]

fn read_options() -> Options {
  options = cli.read<Options>("dolphins")

  // Any other option may be repeated, but a second --replay is another argument.
  if options.replay is none { options } else { cli.read<Options>("dolphins", reject_repeats: true) }
}

fn style() -> Style {
  is_color_wanted = (Env.get("NO_COLOR")?.size else 0) == 0 and Env.get("TERM") != "dumb"
  if is_color_wanted and Terminal.is_terminal(:output) { :colored } else { :plain }
}

fn print_lines(lines: [Text]) {
  claim io.printed() == lines.flat_map(line => "{line}\n".bytes)

  for line in lines { Console.print(line) }
}

fn next_line(edit input: io.Reader) -> Text {
  if input.read_line() is some(bytes) { bytes.utf8_lossy() } else { "quit" }
}

// Returns whether the game was left in a file that's up to date.
fn play(edit session: Session, seed: u64, edit file: SaveFile?, edit input: io.Reader) -> Bool {
  proved require session.referee.question is none and has_full_pods(session.referee.game)

  // From the first line to the last, each pod has five dolphins, swimming or stranded.
  claim has_full_pods(session.referee.game)
  claim before Session.answer(now, _) { has_full_pods(now.referee.game) }

  // Nobody gets to type in the computer's turn.
  claim before Session.answer(now, _) { now.awaits_a_person() }

  // While an action waits for a yes, its warning is the last thing that was printed.
  claim before Session.answer(now, _) {
    if now.referee.question is some(asked) {
      last print_lines(lines) returned _ and warns_of(lines, now.referee.game, asked.action)
    }
  }

  // Each line is read after the reply to the one before it was printed, and is answered once.
  claim before io.Reader.read_line { print_lines.calls.size == Session.answer.calls.size + 1 }
  claim before Session.answer(_, line) {
    io.Reader.read_line.calls.size == Session.answer.calls.size + 1
      and last io.Reader.read_line returned typed
      and line == if typed is some(bytes) { bytes.utf8_lossy() } else { "quit" }
  }

  // Each line is read after the file has been given the game as it then stands.
  claim before io.Reader.read_line { save_file.save.calls.size == Session.answer.calls.size + 1 }
  claim before Session.answer(now, _) {
    last save_file.save(_, kept, _) returned _ and kept == Record.of(seed, now)
  }

  // So is the game as it's left, and the result says how that went.
  claim if succeeds {
    last save_file.save(_, kept, _) returned outcome
      and kept == Record.of(seed, session)
      and result == outcome.is_saved
  }

  var answer = Answer { lines: session.start() }
  loop {
    // Saving comes first, so that whatever the player has seen is in the file.
    outcome = save_file.save(edit file, Record.of(seed, session), answer.save_as)
    print_lines(answer.lines + outcome.notices + session.prompt())
    if session.is_finished() { return outcome.is_saved }
    answer = session.answer(next_line(edit input))
  }
}

// Prompts until the finished game is in a file, or the player gives it up.
fn offer_to_save(finished: Record, edit file: SaveFile?, edit input: io.Reader) {
  claim if succeeds {
    (last next_line(_) returned line and command.parse_simple(line) == :quit)
      or (file is not none and last save_file.save(_, _, _) returned outcome and outcome.is_saved)
  }

  // The file is given the whole game after each line, as it is during play.
  claim before save_file.save(_, kept, _) { kept == finished }
  claim before io.Reader.read_line { save_file.save.calls.size == io.Reader.read_line.calls.size }
  claim if succeeds { save_file.save.calls.size == io.Reader.read_line.calls.size }

  loop {
    Console.print("Type save NAME to keep this game, or quit:")
    typed = command.parse_simple(next_line(edit input))
    new_name = if typed is some(:save(name)) { some(name) } else { none }
    outcome = save_file.save(edit file, finished, new_name)
    if typed == :quit { return }
    print_lines(outcome.notices)
    if outcome.is_saved { return }
  }
}

fn print_title(seed: u64) {
  Console.print("Dolphins in the Falling Flood, map {seed}")
  Console.print("New here? Type rules to learn the game, and help for the commands and the key.")
}

fn record_in(path: Path, contents: [u8]) -> Record {
  record.parse(contents.utf8_lossy()) catch fault {
    fail error.other("{path.display()}: {system.unquoted_line(fault.message())}")
  }
}

fn replay(path: Path) {
  claim never uses files except [files.read]
  claim never uses Stdin

  saved = record_in(path, io.read(path))
  print_title(saved.seed)
  print_lines(saved.replay(style()))
}

fn new_game(options: Options) -> Record {
  seed = options.seed else u64(Random.below(1_000_000))
  Record(seed, if options.players.is_empty() { [:human, :computer] } else { options.players })
}

// Goes back to the round that's asked for, and seats any players that are named.
fn resumed_game(take saved: Record, options: Options) -> Record {
  if options.round is some(round) {
    saved =
      saved.before_round(round) else fail error.other("the record doesn't reach round {round}")
  }

  if options.players.is_empty() { return saved }
  pod_count = saved.players.size
  saved.taken_over(options.players)
    else fail error.other("name {pod_count} players for this game, or none")
}

fn run(options: Options) {
  if options.replay is some(given) { return replay(given.path()) }
  var file: SaveFile? = none
  start = if options.resume is some(given) {
    contents = io.read(given.path())
    if options.round is none {
      file = SaveFile.holding(given.text(), given.path(), contents)
    }

    resumed_game(record_in(given.path(), contents), options)
  } else {
    new_game(options)
  }

  if options.save is some(given) { file = SaveFile.create(given.text(), given.path(), start) }
  print_title(start.seed)
  var session = start.resume(style()), input = io.stdin()
  is_saved = play(edit session, start.seed, edit file, edit input)
  if not is_saved and session.referee.game.is_over() and session.players.has(:human) {
    offer_to_save(Record.of(start.seed, session), edit file, edit input)
  }
}

fn main() -> u8 {
  options = read_options() catch e { return cli.report(e) }
  run(options) catch e { return io.report(1, "dolphins: {e}") }
  0
}
