// Shows the state of a game as lines of text.
import ./forest { Level, Terrain, top_level }
import ./game { Game }
import ./grid { Square }
import ./majority { Pod }
import ./splits { Pool }

const pod_names: List<Text> = ["Rose", "Slate", "Pearl", "Amber"]

pub fn pod_name(pod: Pod) -> Text { pod_names[pod] }

pub fn pod_named(word: Str) -> Pod? {
  Pod.of(try pod_names.find_where(name => name.equals_no_case_ascii(word)))
}

fn pod_letter(pod: Pod) -> Text { pod_names[pod].first_bytes(1) }

pub type Style = plain | colored

pub fn heading(game: Game) -> Text {
  "=== Round {top_level - game.level + 1} of {top_level}. The water is at {game.level}. ==="
}

// Draws the map as it is, and beside it the water as it will lie at a later level.
pub fn maps(game: Game, later: Level, style: Style = :plain) -> List<Text> {
  letters = List.filled_by(grid.width, column => "{grid.column_letter(column)}")
  var lines: List<Text> = [
    "    Now, with the height of the ground".pad_end(3 * grid.width + 8)
      + "With the water at {later}",
    "    {letters.join("  ")}      {letters.join(" ")}",
  ]
  for row, squares in grid.squares.chunks(grid.width).list() {
    label = "{row + 1}".pad_start(2)
    now = squares.map(square => present_cell(game, square, style)).join("")
    then = squares.map(square => future_cell(game, later, square, style)).join("")
    lines.push("{label} {now} {label} {then}")
  }

  lines
}

fn present_cell(game: Game, square: Square, style: Style) -> Text {
  terrain = game.forest.terrain(game.level, square)
  height = game.forest.ground[square]
  fish = if game.fishery.in_water[square] > 0 { "*" } else { " " }
  symbols = match terrain {
    :open_water | :cut_off_water => if height == 0 { "~{fish}" } else { "{height}{fish}" }
    :mud => ". "
    :dry_land => "# "
  }

  cell(game, square, terrain, symbols, style)
}

fn future_cell(game: Game, level: Level, square: Square, style: Style) -> Text {
  terrain = game.forest.terrain(level, square)
  fish = game.fishery.in_water[square]
  symbol = match terrain {
    :open_water => "~"
    :cut_off_water => if fish > 0 { "{fish}" } else { "o" }
    :mud => "."
    :dry_land => "#"
  }

  cell(game, square, terrain, symbol, style)
}

// These are numbers in a terminal's palette of 256 colors.
const pod_colors = [218, 252, 159, 214]
const black = 16
const fish_color = 226

table background(terrain: Terrain) -> Int {
  :open_water    => 25
  :cut_off_water => 30
  :mud           => 94
  :dry_land      => 22
}

table foreground(terrain: Terrain) -> Int {
  :open_water    => 153
  :cut_off_water => 158
  :mud           => 180
  :dry_land      => 64
}

// Puts the letter of any dolphin that's there before the square's own symbols.
fn cell(game: Game, square: Square, terrain: Terrain, symbols: Str, style: Style) -> Text {
  dolphin = game.pod_at(square)
  letter = dolphin.map(pod => pod_letter(pod)) else " "
  if style is :plain { return "{letter}{symbols}" }
  has_shoal = game.fishery.in_water[square] > 0 and terrain is :open_water | :cut_off_water
  behind_letter = dolphin.map(pod => pod_colors[pod]) else background(terrain)
  ink = if has_shoal { fish_color } else { foreground(terrain) }
  paint(letter, black, behind_letter) + paint(symbols, ink, background(terrain))
}

fn paint(text: Str, ink: Int, paper: Int) -> Text {
  "\u{1b}[38;5;{ink};48;5;{paper}m{text}\u{1b}[0m"
}

// A pool is named for the first of its squares that has fish.
pub fn pool_name(game: Game, pool: Pool) -> Text {
  grid.name(
    pool.squares.first_where(square => game.fishery.in_water[square] > 0) else pool.squares[0]
  )
}

fn has_fish(game: Game, pool: Pool) -> Bool { game.fishery.fish_among(pool.squares) > 0 }

// Names a pool and counts its fish, with a letter for each dolphin that's there.
fn pool_summary(game: Game, pool: Pool) -> Text {
  pods = pool.squares.filter_map(square => game.pod_at(square)).sorted()
  present = if pods.is_empty() { "" } else { ", " + pods.map(pod => pod_letter(pod)).join("") }
  "{pool_name(game, pool)} ({game.fishery.fish_among(pool.squares)} fish{present})"
}

// Lists the pools with fish that each of the coming drops cuts off.
pub fn forecast(game: Game) -> List<Text> {
  pools = splits.coming_cutoffs(game.forest, game.level).filter(pool => has_fish(game, pool))
  var lines = List<Text>()
  for level in reverse 0..game.level {
    summaries = pools.filter(pool => pool.level == level).map(pool => pool_summary(game, pool))
    if level == game.level - 1 {
      lines.push(
        "Next drop:  {if summaries.is_empty() { "no fish to win" } else { summaries.join(", ") }}"
      )
    } else if not summaries.is_empty() {
      lines.push("Drop to {level}:  {summaries.join(", ")}")
    }
  }

  lines
}

// Draws the tree of future splits, leaving out the pools that have no fish.
pub fn tree(game: Game) -> List<Text> {
  ["The water at {game.level}"] + branches(game, splits.coming_cutoffs(game.forest, game.level))
}

fn branches(game: Game, pools: [Pool]) -> List<Text> {
  shown = pools.filter(pool => has_fish(game, pool))
  var lines = List<Text>()
  for at, pool in shown {
    lines.push(
      "+- at {pool.level}: {pool_summary(game, pool)}, {pool.squares.size.with_noun("square", "squares")}"
    )
    indent = if at == shown.size - 1 { "   " } else { "|  " }
    for line in branches(game, pool.next_split()) { lines.push("{indent}{line}") }
  }

  lines
}

pub fn scores(game: Game) -> List<Text> {
  List.filled_by(game.pod_count, pod => {
    points = "{game.score(pod)}".pad_start(3)
    "{pod_name(pod).pad_end(5)} {points}  ({game.fishery.taken[pod]} fish, {game.stranded_count(pod)} stranded)"
  })
}
