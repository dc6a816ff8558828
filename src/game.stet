// The rules: whose turn it is, where dolphins may swim, and what happens when the water falls.
// Advice about which dolphins are in danger is in danger.stet.
part danger, proofs/danger, proofs/game

import ./fishery { Award, Fish, Fishery, is_settled }
import ./forest { Distances, Forest, Level, can_swim, swims_both_ways, top_level }
import ./generator
import ./grid { Square, square_count }
import ./majority { Dolphin, Pod, max_pods }
import ./pools { water_connects }

pub const pod_size = 5
pub const moves_per_turn = 3
pub const swim_range = 4
pub const stranding_cost = 3

pub type PodCount = Int where 2 <= it <= max_pods

pub data Move { from: Square, to: Square }

// Writes a move as it's typed.
pub fn Move.text(self) -> Text { "{grid.name(@from)} {grid.name(@to)}" }

pub type Game {
  pub readonly forest: Frozen<Forest>,
  pub readonly pod_count: PodCount,
  pub readonly fishery: Fishery,
  pub readonly dolphins: List<Dolphin>,
  pub readonly stranded: List<Dolphin> = [],
  pub readonly level: Level = top_level,
  pub readonly turns_taken: Pod = 0,    // in this round
  pub readonly moves: List<Move> = [],  // in this turn
}
  claim @moves.size <= moves_per_turn
  claim @turns_taken < @pod_count

  // Two dolphins never share a square.
  claim are_apart(@dolphins)

  // This turn's moves were made by different dolphins of the pod whose turn it is.
  claim every move in @moves {
    any each in @dolphins { each.square == move.to and each.pod == pod_to_move(self) }
  }

  claim every j in 0..@moves.size {
    every i in 0..j {
      @moves[i].to != @moves[j].from and @moves[i].to != @moves[j].to
    }
  }

  claim every method { continues(self, old self) }

// What nothing in a game may do: change the map or the pods, make or lose a dolphin, raise the
// water, bring back a stranded dolphin, put a fish back in the water, or take one from a pod.
pub spec fn continues(after: Game, before: Game) -> Bool {
  identical(after.forest, before.forest)
    and after.pod_count == before.pod_count
    and (every pod in 0..max_pods { head_count(after, pod) == head_count(before, pod) })
    and after.level <= before.level
    and before.stranded.is_prefix_of(after.stranded)
    and (every at in 0..square_count { after.fishery.in_water[at] <= before.fishery.in_water[at] })
    and every pod in 0..max_pods { after.fishery.taken[pod] >= before.fishery.taken[pod] }
}

pub spec fn are_apart(dolphins: [Dolphin]) -> Bool {
  every j in 0..dolphins.size {
    every i in 0..j { dolphins[i].square != dolphins[j].square }
  }
}

pub fn Game.new(
  take forest: Forest,
  fish: Fish,
  pod_count: PodCount,
  take dolphins: List<Dolphin>,
) -> Game {
  proved require are_apart(dolphins)
  claim result.forest.ground == forest.ground and result.forest.river == forest.river
  claim result.pod_count == pod_count and result.dolphins == dolphins
  claim result.fishery.in_water == fish and is_at_start(result)

  Game { forest: Frozen.of(forest), pod_count, fishery: Fishery(fish), dolphins }
}

pub spec fn is_at_start(game: Game) -> Bool {
  game.level == 8
    and game.turns_taken == 0
    and game.moves.is_empty()
    and game.stranded.is_empty()
    and every pod in 0..max_pods { game.fishery.taken[pod] == 0 }
}

// Counts a pod's dolphins, swimming and stranded.
pub spec fn head_count(game: Game, pod: Int) -> Int {
  game.dolphins.count(each => each.pod == pod) + game.stranded.count(each => each.pod == pod)
}

pub spec fn has_full_pods(game: Game) -> Bool {
  every pod in 0..max_pods {
    head_count(game, pod) == if pod < game.pod_count { 5 } else { 0 }
  }
}

pub fn Game.from_seed(seed: i128, pod_count: PodCount) -> Game {
  claim result.pod_count == pod_count and is_at_start(result) and has_full_pods(result)

  setup = generator.generate(seed)
  Game(setup.forest, setup.fish, pod_count, starting_dolphins(setup.forest, pod_count))
}

// Spreads the pods evenly along the river, so that each has dolphins near every pool.
fn starting_dolphins(forest: Forest, pod_count: PodCount) -> List<Dolphin> {
  claim are_apart(result)
  claim every pod in 0..max_pods {
    result.count(each => each.pod == pod) == if pod < pod_count { 5 } else { 0 }
  }

  proof grid.lists_each_square()
  river = grid.squares
    .filter(square => forest.reaches_river(0, square))
    .sorted_by(square => square % grid.width)
  total = pod_size * pod_count
  if river.size < total { panic("the river has room for every dolphin") }
  prove every j in 0..river.size {
    every i in 0..j { river[i] != river[j] }
  }

  dolphins = List.filled_by(total, i => {
    Dolphin { pod: i % pod_count, square: river[(2 * i + 1) * river.size / (2 * total)] }
  })

  proof dealt_in_turn(dolphins, pod_count)
  prove every j in 0..total {
    every i in 0..j {
      (2 * i + 1) * river.size / (2 * total) < (2 * j + 1) * river.size / (2 * total)
    }
  }

  dolphins
}

pub fn Game.is_over(self) -> Bool { @level == 0 }

// Moving last is an advantage, so a different pod starts each round.
pub fn Game.turn_order(self) -> List<Pod> {
  List.filled_by(@pod_count, i => (top_level - @level + i) % @pod_count)
}

pub fn Game.current_pod(self) -> Pod {
  claim result == pod_to_move(self)

  @turn_order()[@turns_taken]
}

pub spec fn pod_to_move(game: Game) -> Int {
  (top_level - game.level + game.turns_taken) % game.pod_count
}

// Where the dolphins of the pod to move are.
pub spec fn own_squares(game: Game) -> [Square] {
  game.dolphins.filter(each => each.pod == pod_to_move(game)).map(each => each.square)
}

pub fn Game.pod_at(self, square: Square) -> Pod? {
  @dolphins.first_where(dolphin => dolphin.square == square)?.pod
}

pub fn Game.squares_of(self, pod: Pod) -> List<Square> {
  @dolphins.filter(dolphin => dolphin.pod == pod).map(dolphin => dolphin.square)
}

// Says whether the dolphin on this square swam there in this turn.
pub fn Game.has_moved(self, square: Square) -> Bool { @moves.any(move => move.to == square) }

pub fn Game.stranded_count(self, pod: Pod) -> Size {
  @stranded.count(dolphin => dolphin.pod == pod)
}

pub spec fn score_of(game: Game, pod: Pod) -> Int {
  game.fishery.taken[pod] - 3 * game.stranded.count(each => each.pod == pod)
}

pub fn Game.score(self, pod: Pod) -> Int {
  claim result == score_of(self, pod)

  @fishery.taken[pod] - stranding_cost * @stranded_count(pod)
}

pub spec fn is_leader(game: Game, pod: Pod) -> Bool {
  pod < game.pod_count
    and every other in 0..game.pod_count { score_of(game, other) <= score_of(game, pod) }
}

// Returns the pods with the highest score.
pub fn Game.leaders(self) -> List<Pod> {
  claim every pod in 0..max_pods { result.has(pod) == is_leader(self, pod) }

  // Somebody always wins, and nobody is listed twice.
  claim result.size > 0
  claim every j in 0..result.size {
    every i in 0..j { result[i] < result[j] }
  }

  pods: List<Pod> = List.filled_by(@pod_count, pod => pod)
  pods.filter(pod => pods.all(other => @score(other) <= @score(pod)))
}

pub type Refusal =
  | game_over
  | no_moves_left
  | not_your_dolphin
  | already_moved
  | occupied
  | dry_land
  | out_of_range

// The rule for a move. Its numbers are written out, so that it also checks the constants.
pub spec fn is_legal(game: Game, move: Move) -> Bool {
  game.level > 0
    and game.moves.size < 3
    and (any each in game.dolphins { each.square == move.from and each.pod == pod_to_move(game) })
    and (every earlier in game.moves { earlier.to != move.from })
    and (every each in game.dolphins { each.square != move.to })
    and can_swim(game.forest.ground, game.level, [move.from], move.to, 4)
}

pub fn Game.refusal(self, move: Move) -> Refusal? {
  claim (result is none) == is_legal(self, move)

  @refusal_to_leave(move.from)
    else @refusal_to_enter(move.to, @forest.distances(@level, [move.from]))
}

// Returns the squares that the dolphin here may swim to now.
pub fn Game.destinations(self, from: Square) -> List<Square> {
  claim every to in 0..square_count { result.has(to) == is_legal(self, Move { from, to }) }

  if @refusal_to_leave(from) is not none { return [] }
  distances = @forest.distances(@level, [from])
  proof grid.lists_each_square()
  grid.squares.filter(to => @refusal_to_enter(to, distances) is none)
}

pub fn Game.refusal_to_leave(self, from: Square) -> Refusal? {
  if @is_over() { return :game_over }
  if @moves.size == moves_per_turn { return :no_moves_left }
  if @pod_at(from) != @current_pod() { return :not_your_dolphin }
  if @has_moved(from) { return :already_moved }
  none
}

fn Game.refusal_to_enter(self, to: Square, distances: Distances) -> Refusal? {
  if @forest.terrain(@level, to) is :dry_land { return :dry_land }
  if not is_in_range(distances[to]) { return :out_of_range }
  if @pod_at(to) is not none { return :occupied }
  none
}

pub fn is_in_range(distance: Int?) -> Bool { distance is some(steps) and steps <= swim_range }

// One dolphin of the pod whose turn it is has made this move, and nothing else has changed.
pub spec fn has_swum(after: Game, before: Game, move: Move) -> Bool {
  is_legal(before, move)
    and is_same_turn(after, before)
    and after.moves == before.moves + [move]
    and any i in 0..before.dolphins.size {
      before.dolphins[i] == Dolphin { pod: pod_to_move(before), square: move.from }
        and after.dolphins
          == before.dolphins.with_item_at(i, Dolphin { pod: pod_to_move(before), square: move.to })
    }
}

// At most the swimming dolphins and the list of moves differ.
pub spec fn is_same_turn(after: Game, before: Game) -> Bool {
  identical(after.forest, before.forest)
    and after.pod_count == before.pod_count
    and identical(after.fishery, before.fishery)
    and after.stranded == before.stranded
    and after.level == before.level
    and after.turns_taken == before.turns_taken
}

// The game once this move has been asked for. One that isn't allowed changes nothing.
pub spec fn after_move(game: Game, move: Move) -> Game {
  if not is_legal(game, move) { return game }
  at = game.dolphins.find_where(each => each.square == move.from) else return game
  Game {
    ..game,
    dolphins: game.dolphins.with_item_at(at, Dolphin { pod: pod_to_move(game), square: move.to }),
    moves: game.moves + [move],
  }
}

// The same for several moves, one at a time.
pub spec fn after_moves(game: Game, moves: [Move]) -> Game {
  claim is_same_turn(result, game)

  last = moves.last() else return game
  after_move(after_moves(game, moves[..moves.size - 1]), last)
}

// Each move is allowed once those before it have been made.
pub spec fn are_legal(game: Game, moves: [Move]) -> Bool {
  every at in 0..moves.size { is_legal(after_moves(game, moves[..at]), moves[at]) }
}

pub fn Game.swim(edit self, move: Move) {
  claim succeeds == is_legal(old self, move)
  claim identical(self, after_move(old self, move))
  claim if succeeds { has_swum(self, old self, move) } else { identical(self, old self) }
  claim identical(self, Game { ..old self, dolphins: @dolphins, moves: @moves })

  // Whatever its route, a dolphin never ends up on dry land, or more than four squares away.
  claim if succeeds {
    @forest.ground[move.to] <= min(@level + 1, 8) and grid.squares_apart(move.from, move.to) <= 4
  }

  if @refusal(move) is some(refusal) { fail refusal }
  proof forest.swims_no_further(@forest.ground, @level, move.from, move.to, 4)
  at = @dolphins.find_where(dolphin => dolphin.square == move.from) else panic("it wasn't refused")
  @dolphins[at].square = move.to
  @moves.push(move)
}

// What happened when the water fell to this level.
pub data Drop { level: Level, awards: List<Award>, stranded: List<Dolphin> }

// The water falls after the last turn of a round.
pub fn Game.end_turn(edit self) -> Drop? {
  require not @is_over()
  claim has_ended_turn(self, old self, result)

  // A score changes only by the shares and the strandings that the drop reports.
  claim every pod in 0..max_pods {
    score_of(self, pod) - score_of(old self, pod)
      == if result is some(drop) {
        drop.awards.sum(award => award.shares[pod])
          - 3 * drop.stranded.count(each => each.pod == pod)
      } else {
        0
      }
  }

  @moves.clear()
  if @turns_taken + 1 < @pod_count {
    @turns_taken += 1
    return none
  }

  // A dolphin that's stranded by this drop still counts toward its pod's size.
  awards = @fishery.settle(@dolphins, @forest, @level - 1)
  stranded = @dolphins.filter(dolphin => @would_strand(dolphin.square))
  @dolphins = @dolphins.filter(dolphin => not @would_strand(dolphin.square))
  @stranded.extend(stranded)
  @turns_taken = 0
  @level -= 1
  Drop { level: @level, awards, stranded }
}

// After a drop, the ground one step above the water is mud.
pub spec fn has_way_to_river(forest: Forest, level_after_drop: Int, square: Square) -> Bool {
  water_connects(forest.ground, level_after_drop + 1, square, forest.river)
}

pub spec fn has_ended_turn(after: Game, before: Game, drop: Drop?) -> Bool {
  if drop is some(event) {
    before.turns_taken + 1 == before.pod_count and has_fallen(after, before, event)
  } else {
    before.turns_taken + 1 < before.pod_count and has_passed_on(after, before)
  }
}

spec fn has_passed_on(after: Game, before: Game) -> Bool {
  identical(after.forest, before.forest)
    and after.pod_count == before.pod_count
    and identical(after.fishery, before.fishery)
    and after.dolphins == before.dolphins
    and after.stranded == before.stranded
    and after.level == before.level
    and after.turns_taken == before.turns_taken + 1
    and after.moves.is_empty()
}

spec fn has_fallen(after: Game, before: Game, drop: Drop) -> Bool {
  identical(after.forest, before.forest)
    and after.pod_count == before.pod_count
    and after.turns_taken == 0
    and after.moves.is_empty()
    and after.level == before.level - 1
    and drop.level == after.level
    and after.dolphins
      == before.dolphins.filter(each => has_way_to_river(before.forest, drop.level, each.square))
    and drop.stranded == before.dolphins.filter(
      each => not has_way_to_river(before.forest, drop.level, each.square)
    )
    and after.stranded == before.stranded + drop.stranded
    and is_settled(
      after.fishery, before.fishery, drop.awards, before.dolphins, before.forest, drop.level,
    )
}

// Says whether the next drop would strand a dolphin on this square.
pub fn Game.would_strand(self, square: Square) -> Bool {
  claim result == not has_way_to_river(@forest, @level - 1, square)

  not @forest.reaches_river(@level, square)
}
