// Where every fish is: in the water, taken by a pod, or got away from a tie.
import ./forest { Forest, Level }
import ./grid { Square, square_count }
import ./majority { Dolphin, PerPod, are_sizes_in, max_pods, share_of }
import ./pools { water_connects }

pub type Shoal = Int where 0 <= it <= 9
pub type Fish = [Shoal; square_count]

pub type Fishery {
  pub readonly stocked: Size,
  pub readonly in_water: Fish,
  pub readonly taken: PerPod = [0; max_pods],
  pub readonly escaped: Size = 0,
}
  // Each fish is in exactly one place, so none is awarded twice.
  claim @in_water.sum(shoal => shoal) + @taken.sum() + @escaped == @stocked

pub fn Fishery.new(fish: Fish) -> Fishery {
  Fishery { stocked: fish.sum(shoal => shoal), in_water: fish }
}

pub fn Fishery.fish_among(self, squares: [Square]) -> Size {
  squares.sum(square => @in_water[square])
}

// The contest for the pool that holds `square`. `sizes` counts each pod's dolphins there.
pub data Award { square: Square, fish: Size, sizes: PerPod, shares: PerPod }

pub spec fn fish_in_pool(fish: Fish, forest: Forest, level: Level, square: Square) -> Int {
  range_list(0, square_count)
    .sum(at => if forest.share_pool(level, at, square) { fish[at] } else { 0 })
}

// Says whether this square's pool is cut off from the river, and has a dolphin in it.
pub fn is_contested(dolphins: [Dolphin], forest: Forest, level: Level, square: Square) -> Bool {
  claim result
    == (not water_connects(forest.ground, level, square, forest.river)
      and any each in dolphins { water_connects(forest.ground, level, each.square, square) })

  not forest.reaches_river(level, square)
    and dolphins.any(each => forest.share_pool(level, each.square, square))
}

// The award is for all the fish of a contested pool, and goes to the largest pods there.
pub spec fn is_fair(
  award: Award,
  fish: Fish,
  dolphins: [Dolphin],
  forest: Forest,
  level: Level,
) -> Bool {
  is_contested(dolphins, forest, level, award.square)
    and award.fish == fish_in_pool(fish, forest, level, award.square)
    and are_sizes_in(award.sizes, dolphins, forest, level, award.square)
    and every pod in 0..max_pods { award.shares[pod] == share_of(award.fish, award.sizes, pod) }
}

// Every contested pool with fish is awarded once, and no other fish is touched.
pub spec fn is_settled(
  after: Fishery,
  before: Fishery,
  awards: [Award],
  dolphins: [Dolphin],
  forest: Forest,
  level: Level,
) -> Bool {
  after.stocked == before.stocked
    and (every award in awards { is_fair(award, before.in_water, dolphins, forest, level) })
    and are_for_different_pools(awards, forest, level)
    and (every at in 0..square_count {
      after.in_water[at]
        == if is_awarded(at, awards, forest, level) { 0 } else { before.in_water[at] }
    })
    and (every at in 0..square_count {
      if is_contested(dolphins, forest, level, at) { after.in_water[at] == 0 }
    })
    and every pod in 0..max_pods {
      after.taken[pod] == before.taken[pod] + awards.sum(award => award.shares[pod])
    }
}

pub spec fn is_awarded(square: Square, awards: [Award], forest: Forest, level: Level) -> Bool {
  any award in awards { forest.share_pool(level, square, award.square) }
}

pub spec fn are_for_different_pools(awards: [Award], forest: Forest, level: Level) -> Bool {
  every j in 0..awards.size {
    every i in 0..j {
      not forest.share_pool(level, awards[j].square, awards[i].square)
    }
  }
}

// Awards the pools as they lie once the water has fallen to this level.
pub fn Fishery.settle(edit self, dolphins: [Dolphin], forest: Forest, level: Level) -> List<Award> {
  claim is_settled(self, old self, result, dolphins, forest, level)

  var awards = List<Award>()
  for square in 0..square_count {
    invariant every at in 0..square_count {
      @in_water[at] == if is_awarded(at, awards, forest, level) { 0 } else { (old @in_water)[at] }
    }

    invariant every at in 0..square {
      if is_contested(dolphins, forest, level, at) { @in_water[at] == 0 }
    }

    if @in_water[square] == 0 or not is_contested(dolphins, forest, level, square) { continue }
    prove fish_in_pool(@in_water, forest, level, square)
      == fish_in_pool(old @in_water, forest, level, square)
    sizes = majority.sizes_in(dolphins, forest, level, square)
    awards.push(@award(forest, level, square, sizes))
  }

  awards
}

// Takes all the fish out of this square's pool, and shares them.
fn Fishery.award(edit self, forest: Forest, level: Level, square: Square, sizes: PerPod) -> Award {
  claim @stocked == old @stocked
  claim result.square == square and result.sizes == sizes
  claim result.fish == fish_in_pool(old @in_water, forest, level, square)
  claim every pod in 0..max_pods {
    result.shares[pod] == share_of(result.fish, sizes, pod)
      and @taken[pod] == (old @taken)[pod] + result.shares[pod]
  }

  claim every at in 0..square_count {
    @in_water[at] == if forest.share_pool(level, at, square) { 0 } else { (old @in_water)[at] }
  }

  fish = empty_pool(edit @in_water, forest, level, square)
  shares = majority.shares(fish, sizes)
  for pod in 0..max_pods { @taken[pod] += shares[pod] }
  @escaped += fish - shares.sum()
  Award { square, fish, sizes, shares }
}

fn empty_pool(edit fish: Fish, forest: Forest, level: Level, square: Square) -> Size {
  claim result == fish_in_pool(old fish, forest, level, square)
  claim result + fish.sum(shoal => shoal) == (old fish).sum(shoal => shoal)
  claim every at in 0..square_count {
    fish[at] == if forest.share_pool(level, at, square) { 0 } else { (old fish)[at] }
  }

  var total = 0
  for at in 0..square_count {
    invariant total + fish.sum(shoal => shoal) == (old fish).sum(shoal => shoal)

    if forest.share_pool(level, at, square) {
      total += fish[at]
      fish[at] = 0
    }
  }

  total
}
