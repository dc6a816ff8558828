// The rules as README.md words them, written slowly and plainly. It calls none of the game's code.
const columns = 14
const rows = 11

pub data Model {
  ground: List<Int>,
  fish: List<Int>,          // a square for each fish that's still in the water
  dolphins: Map<Int, Int>,  // the pod on each square
  scores: List<Int>,
  level: Int = 8,
  turn: Int = 0,
  arrivals: List<Int> = [],
}

// Returns the squares within this many steps, over ground that's no higher than the limit.
fn Model.spread(self, from: Int, limit: Int, steps: Int) -> Set<Int> {
  var found = Set<Int>(), edge: List<Int> = [from]
  for _ in 0..=steps {
    var next = List<Int>()
    for square in edge {
      if @ground[square] > limit or found.has(square) { continue }
      found.add(square)
      (x, y) = (square % columns, square / columns)
      for (a, b) in [(x - 1, y), (x + 1, y), (x, y - 1), (x, y + 1)] {
        if 0 <= a < columns and 0 <= b < rows { next.push(b * columns + a) }
      }
    }

    edge = next
  }

  found
}

fn Model.pool(self, square: Int) -> Set<Int> { @spread(square, @level, columns * rows) }

pub fn Model.is_cut_off(self, square: Int) -> Bool {
  not @pool(square).any(each => @ground[each] == 0)
}

// After the next drop, every square within one move of here is cut off, is mud, or is a trap too.
pub fn Model.is_trap(self, square: Int) -> Bool {
  if @level <= 1 or @is_cut_off(square) { return false }
  later = Model { ..self, level: @level - 1 }
  @spread(square, @level, 4).all(each => later.is_dangerous(each))
}

pub fn Model.is_dangerous(self, square: Int) -> Bool { @is_cut_off(square) or @is_trap(square) }

pub fn Model.pod(self) -> Int { (8 - @level + @turn) % @scores.size }

// Returns the squares of the pod to move, column by column and from the top down.
pub fn Model.own(self) -> List<Int> {
  List
    .filled_by(columns * rows, i => i % rows * columns + i / rows)
    .filter(square => @dolphins.get(square) == @pod())
}

// Returns the squares of the dolphins that the pod to move hasn't yet moved.
pub fn Model.unmoved(self) -> List<Int> {
  @dolphins.keys().filter(square => @dolphins.get(square) == @pod() and not @arrivals.has(square))
}

// Returns the pod's dolphins that aren't in danger now, but will be in its next turn.
pub fn Model.to_get_out(self) -> List<Int> {
  if @level == 1 { return [] }
  later = Model { ..self, level: @level - 1 }
  @own().filter(square => not @is_dangerous(square) and later.is_dangerous(square))
}

// Imagines the pod's next turn with no rivals. Some moves would leave all its dolphins that are
// safe now on safe squares.
pub fn Model.has_room(self) -> Bool {
  later = Model { ..self, level: @level - 1 }
  var pod = List<Swimmer>()
  for square in @own().filter(square => not @is_cut_off(square)) {
    pod.push(Swimmer {
      square,
      is_wanted: not @is_dangerous(square),
      is_in_danger: later.is_dangerous(square),
      reach: @spread(square, @level, 4).keys().map(to => (to, later.is_dangerous(to))),
    })
  }

  can_save_all(pod.sorted_by(each => not each.is_in_danger), 3)
}

// Each square that it can reach is marked if it's dangerous. Once it has moved, there are none.
data Swimmer { square: Int, is_wanted: Bool, is_in_danger: Bool, reach: List<(Int, Bool)> }

fn can_save_all(pod: [Swimmer], moves: Int) -> Bool {
  left = pod.count(each => each.is_wanted and each.is_in_danger)
  if left == 0 { return true }
  if left > moves { return false }
  for at, swimmer in pod {
    for (to, is_in_danger) in swimmer.reach {
      if pod.any(each => each.square == to) { continue }
      var moved = copy pod
      moved[at] = Swimmer { square: to, is_wanted: swimmer.is_wanted, is_in_danger, reach: [] }
      if can_save_all(moved, moves - 1) { return true }
    }
  }

  false
}

// A pod with dolphins keeps its turn while anyone's score still hangs on a move.
pub fn Model.is_passed_over(self) -> Bool {
  if not @arrivals.is_empty() { return false }
  if @unmoved().is_empty() { return true }
  if @level > 1 { return false }
  var ending = copy self
  while ending.level > 0 { ending.end_turn() }
  ending.scores == @scores
}

pub fn Model.allows(self, from: Int, to: Int) -> Bool {
  @dolphins.get(from) == @pod()
    and not @dolphins.has(to)
    and @arrivals.size < 3
    and not @arrivals.has(from)
    and @spread(from, min(@level + 1, 8), 4).has(to)
}

pub fn Model.can_save(self, from: Int) -> Bool {
  List.filled_by(columns * rows, to => to).any(to => @allows(from, to) and not @is_dangerous(to))
}

pub fn Model.swim(edit self, from: Int, to: Int) {
  @dolphins[to] = @dolphins.swap_remove(from) else panic("no dolphin")
  @arrivals.push(to)
}

pub fn Model.end_turn(edit self) {
  @arrivals.clear()
  @turn = (@turn + 1) % @scores.size
  if @turn != 0 { return }
  lost = @dolphins.keys().filter(square => @is_cut_off(square))
  @level -= 1
  for square in @dolphins.keys() {
    if @is_cut_off(square) { @award(@pool(square)) }
  }

  for square in lost {
    @scores[@dolphins.swap_remove(square) else panic("no dolphin")] -= 3
  }
}

// If the water fell now, the pod to move would get fish from this square's pool.
pub fn Model.would_feed(self, square: Int) -> Bool {
  var later = Model { ..self, level: @level - 1 }
  if later.is_cut_off(square) { later.award(later.pool(square)) }
  later.scores[@pod()] > @scores[@pod()]
}

// The fish are dealt out a round at a time, while there's one for each of the largest pods.
fn Model.award(edit self, pool: Set<Int>) {
  pods = List.filled_by(@scores.size, pod => pod)
  sizes = pods.map(pod => @dolphins.count((square, owner) => owner == pod and pool.has(square)))
  largest = pods.filter(pod => sizes[pod] == sizes.max())
  var left = @fish.count(square => pool.has(square))
  @fish.retain(square => not pool.has(square))
  while left >= largest.size {
    for pod in largest { @scores[pod] += 1 }
    left -= largest.size
  }
}
