// The rules: whose turn it is, where dolphins may swim, and what happens when the water falls.
import ./fishery { Award, Fish, Fishery, is_settled }
import ./forest { Distances, Forest, Level, top_level }
import ./generator
import ./grid { Square }
import ./majority { Dolphin, Pod, max_pods }
import ./pools { water_connects }

pub const pod_size = 5
pub const moves_per_turn = 3
pub const swim_range = 4
pub const stranding_cost = 3

pub type PodCount = Int where 2 <= it <= max_pods

pub data Move { from: Square, to: Square }

pub type Game {
  pub readonly forest: Frozen<Forest>,
  pub readonly pod_count: PodCount,
  pub readonly fishery: Fishery,
  pub readonly dolphins: List<Dolphin>,
  pub readonly stranded: List<Dolphin> = [],
  pub readonly level: Level = top_level,
  pub readonly turns_taken: Pod = 0,    // in this round
  pub readonly moves: List<Move> = [],  // in this turn
}
  claim @moves.size <= moves_per_turn

pub fn Game.new(
  take forest: Forest,
  fish: Fish,
  pod_count: PodCount,
  take dolphins: List<Dolphin>,
) -> Game {
  Game { forest: Frozen.of(forest), pod_count, fishery: Fishery(fish), dolphins }
}

pub fn Game.from_seed(seed: i128, pod_count: PodCount) -> Game {
  setup = generator.generate(seed)
  Game(setup.forest, setup.fish, pod_count, starting_dolphins(setup.forest, pod_count))
}

// Spreads the pods evenly along the river, so that each has dolphins near every pool.
fn starting_dolphins(forest: Forest, pod_count: PodCount) -> List<Dolphin> {
  river = grid.squares
    .filter(square => forest.reaches_river(0, square))
    .sorted_by(square => square % grid.width)
  total = pod_size * pod_count
  List.filled_by(total, i => {
    Dolphin { pod: i % pod_count, square: river[(2 * i + 1) * river.size / (2 * total)] }
  })
}

pub fn Game.is_over(self) -> Bool { @level == 0 }

// Moving last is an advantage, so a different pod starts each round.
pub fn Game.turn_order(self) -> List<Pod> {
  List.filled_by(@pod_count, i => (top_level - @level + i) % @pod_count)
}

pub fn Game.current_pod(self) -> Pod { @turn_order()[@turns_taken] }

pub fn Game.pod_at(self, square: Square) -> Pod? {
  @dolphins.first_where(dolphin => dolphin.square == square)?.pod
}

pub fn Game.squares_of(self, pod: Pod) -> List<Square> {
  @dolphins.filter(dolphin => dolphin.pod == pod).map(dolphin => dolphin.square)
}

// Says whether the dolphin on this square swam there in this turn.
pub fn Game.has_moved(self, square: Square) -> Bool { @moves.any(move => move.to == square) }

pub fn Game.stranded_count(self, pod: Pod) -> Size {
  @stranded.count(dolphin => dolphin.pod == pod)
}

pub fn Game.score(self, pod: Pod) -> Int {
  @fishery.taken[pod] - stranding_cost * @stranded_count(pod)
}

// Returns the pods with the highest score.
pub fn Game.leaders(self) -> List<Pod> {
  pods = @turn_order().sorted()
  pods.filter(pod => pods.all(other => @score(other) <= @score(pod)))
}

pub type Refusal =
  | game_over
  | no_moves_left
  | not_your_dolphin
  | already_moved
  | occupied
  | dry_land
  | out_of_range

pub fn Game.refusal(self, move: Move) -> Refusal? {
  @refusal_to_leave(move.from)
    else @refusal_to_enter(move.to, @forest.distances(@level, [move.from]))
}

// Returns the squares that the dolphin here may swim to now.
pub fn Game.destinations(self, from: Square) -> List<Square> {
  if @refusal_to_leave(from) is not none { return [] }
  distances = @forest.distances(@level, [from])
  grid.squares.filter(to => @refusal_to_enter(to, distances) is none)
}

pub fn Game.refusal_to_leave(self, from: Square) -> Refusal? {
  if @is_over() { return :game_over }
  if @moves.size == moves_per_turn { return :no_moves_left }
  if @pod_at(from) != @current_pod() { return :not_your_dolphin }
  if @has_moved(from) { return :already_moved }
  none
}

fn Game.refusal_to_enter(self, to: Square, distances: Distances) -> Refusal? {
  if @forest.terrain(@level, to) is :dry_land { return :dry_land }
  if not is_in_range(distances[to]) { return :out_of_range }
  if @pod_at(to) is not none { return :occupied }
  none
}

pub fn is_in_range(distance: Int?) -> Bool { distance is some(steps) and steps <= swim_range }

pub fn Game.swim(edit self, move: Move) {
  claim if fails { identical(self, old self) }
  claim if succeeds { @moves == old @moves + [move] }
  claim identical(self, Game { ..old self, dolphins: @dolphins, moves: @moves })

  // Only one dolphin moves. It belongs to the pod whose turn it is, and goes to an empty square.
  claim if succeeds {
    any i in 0..@dolphins.size {
      (old @dolphins)[i] == Dolphin { pod: (old self).current_pod(), square: move.from }
        and @dolphins == (old @dolphins).with_item_at(i, Dolphin {
          pod: (old self).current_pod(),
          square: move.to,
        })
    }
  }

  claim if succeeds {
    every dolphin in old @dolphins { dolphin.square != move.to }
  }

  if @refusal(move) is some(refusal) { fail refusal }
  at = @dolphins.find_where(dolphin => dolphin.square == move.from) else panic("it wasn't refused")
  @dolphins[at].square = move.to
  @moves.push(move)
}

// What happened when the water fell to this level.
pub data Drop { level: Level, awards: List<Award>, stranded: List<Dolphin> }

// The water falls after the last turn of a round.
pub fn Game.end_turn(edit self) -> Drop? {
  require not @is_over()
  claim (result is not none) == (old @turns_taken + 1 >= @pod_count)
  claim if result is none {
    identical(self, Game { ..old self, turns_taken: old @turns_taken + 1, moves: [] })
  }

  claim if result is some(drop) { has_fallen(self, old self, drop) }

  @moves.clear()
  if @turns_taken + 1 < @pod_count {
    @turns_taken += 1
    return none
  }

  // A dolphin that's stranded by this drop still counts toward its pod's size.
  awards = @fishery.settle(@dolphins, @forest, @level - 1)
  stranded = @dolphins.filter(dolphin => @would_strand(dolphin.square))
  @dolphins = @dolphins.filter(dolphin => not @would_strand(dolphin.square))
  @stranded.extend(stranded)
  @turns_taken = 0
  @level -= 1
  Drop { level: @level, awards, stranded }
}

// After a drop, the ground one step above the water is mud.
pub spec fn has_way_to_river(forest: Forest, level_after_drop: Int, square: Square) -> Bool {
  water_connects(forest.ground, level_after_drop + 1, square, forest.river)
}

spec fn has_fallen(after: Game, before: Game, drop: Drop) -> Bool {
  after.level == before.level - 1
    and drop.level == after.level
    and after.dolphins
      == before.dolphins.filter(each => has_way_to_river(before.forest, drop.level, each.square))
    and drop.stranded == before.dolphins.filter(
      each => not has_way_to_river(before.forest, drop.level, each.square)
    )
    and after.stranded == before.stranded + drop.stranded
    and is_settled(
      after.fishery, before.fishery, drop.awards, before.dolphins, before.forest, drop.level,
    )
}

// Says whether the next drop would strand a dolphin on this square.
pub fn Game.would_strand(self, square: Square) -> Bool {
  claim result == not has_way_to_river(@forest, @level - 1, square)

  not @forest.reaches_river(@level, square)
}

// A trapped dolphin outlasts the next drop, but is then too far from open water to get out in time.
pub type Danger = stranded | trapped

pub fn Game.danger(self, square: Square) -> Danger? {
  claim (result == :stranded) == not has_way_to_river(@forest, @level - 1, square)

  if @would_strand(square) { return :stranded }
  if @level <= 1 { return none }  // The next drop ends the game.
  after = @level - 1
  distances = @forest.distances(after, [square])
  can_leave =
    grid.squares.any(to => is_in_range(distances[to]) and @forest.reaches_river(after, to))
  if can_leave { none } else { :trapped }
}
