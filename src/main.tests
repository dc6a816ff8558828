// Runs the real main on a simulated machine, for the tests in scenes/, which has a file for each
// subject.
import io
import server/scenarios { CommandResult, HostProcess, becomes_true, run_command }

pub fn with_tool(scene: fn()) { scenarios.run(main, autostart: false, scene) }

// All that a game printed. Its methods pick out the parts that a test is about.
pub type Transcript { text: Text }

// Runs the program, types each of these lines, and expects it to end well.
pub fn run_game(arguments: Str, typed: [Str] = []) -> Transcript {
  run = run_command(arguments, input: typed.join("\n"))
  expect run.exit_code == 0 and run.stderr == ""
  Transcript { text: run.stdout }
}

// Everything, but with each board cut down to its first and last lines.
pub fn Transcript.story(self) -> Text {
  var lines = List<Str>(), is_in_board = false
  for line in @text.lines() {
    if line.contains(" to move, ") { is_in_board = false }
    if not is_in_board { lines.push(line) }
    if line.starts_with("=== Round") { is_in_board = true }
  }

  lines.join("\n")
}

// The story from the first prompt until the input ends.
pub fn Transcript.replies(self) -> Text {
  story = @story()
  (_, some(rest)) = story.cut_text(" done or help:\n") else panic("no prompt")
  copy rest.trim_suffix("\nThe game is left unfinished.")
}

// Each board's heading, and what's said of dangers.
pub fn Transcript.cautions(self) -> Text {
  @lines_with(["===", "Move now", "In danger", "Warning", "(yes or no)", "Canceled"]).join("\n")
}

pub fn Transcript.about_saving(self) -> Text {
  @lines_with(["Saved to", "Can't save", "exists"]).join(" ")
}

fn Transcript.lines_with(self, marks: [Str]) -> List<Str> {
  @text.lines().filter(line => marks.any(mark => line.contains(mark)))
}

pub fn refused(why: Str) -> CommandResult {
  CommandResult { exit_code: 1, stderr: "dolphins: {why}\n" }
}

// A scene starts with a folder of its own, called data.
pub fn files() -> List<Text> { io.list_names(".").filter(name => name != "data") }

// Waits for the game to ask for a line, after typing one if it's given.
pub fn prompted(game: HostProcess, line: Str? = none) -> Text {
  before = game.stdout().size
  if line is some(typed) { game.type_text("{typed}\n") }
  expect becomes_true(1m, () => {
    game.stdout().size > before and [":\n", "no)\n"].any(end => game.stdout().ends_with(end))
  })

  game.stdout()[before..]
}
