import cli
import io
import ./game { Game }
import ./majority { max_pods }
import ./session { Player, Session }
import ./view { Style }

// Dolphins in the Falling Flood: a majority game in a flooded forest.
data Options {
  players: List<Player>,  // who plays each of 2 to 4 pods, or human computer if none are named
  seed: u64?,             // which map to play, or a random one if it's left out
} where players.size == 0 or 2 <= players.size <= max_pods, "name 2 to 4 players"

Options is cli.Cli { players as "PLAYER", seed as "-s --seed N" }

fn style() -> Style {
  is_color_wanted = (Env.get("NO_COLOR")?.size else 0) == 0 and Env.get("TERM") != "dumb"
  if is_color_wanted and Terminal.is_terminal(:output) { :colored } else { :plain }
}

fn print_lines(lines: [Text]) {
  for line in lines { Console.print(line) }
}

fn play(edit session: Session) {
  proved require session.referee.held is none

  var input = io.stdin()
  print_lines(session.start())
  while not session.is_finished() {
    line = input.read_line()
    print_lines(session.answer(if line is some(bytes) { bytes.utf8_lossy() } else { "quit" }))
  }
}

fn main() -> u8 {
  options = cli.read<Options>("dolphins") catch e { return cli.report(e) }
  seed = options.seed else u64(Random.below(1_000_000))
  Console.print("Dolphins in the Falling Flood, map {seed}")
  Console.print("New here? Type rules to learn the game, and help for the commands and the key.")
  players: List<Player> = if options.players.is_empty() {
    [:human, :computer]
  } else {
    options.players
  }

  var session = Session(Game.from_seed(seed, players.size), players, style())
  play(edit session) catch e { return io.report(1, "dolphins: {e}") }
  0
}
