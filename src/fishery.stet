// Where every fish is: in the water, taken by a pod, or got away from a tie.
import ./forest { Forest, Level }
import ./grid { Square, square_count }
import ./majority { PerPod, max_pods, share_of }

pub type Shoal = Int where 0 <= it <= 9
pub type Fish = [Shoal; square_count]

pub type Fishery {
  pub readonly stocked: Size,
  pub readonly in_water: Fish,
  pub readonly taken: PerPod = [0; max_pods],
  pub readonly escaped: Size = 0,
}
  // Each fish is in exactly one place, so none is awarded twice.
  claim @in_water.sum(shoal => shoal) + @taken.sum() + @escaped == @stocked

pub fn Fishery.new(fish: Fish) -> Fishery {
  Fishery { stocked: fish.sum(shoal => shoal), in_water: fish }
}

pub fn Fishery.fish_among(self, squares: [Square]) -> Size {
  squares.sum(square => @in_water[square])
}

// The contest for the pool that holds `square`. `sizes` counts each pod's dolphins there.
pub data Award { square: Square, fish: Size, sizes: PerPod, shares: PerPod }

pub spec fn fish_in_pool(fish: Fish, forest: Forest, level: Level, square: Square) -> Int {
  range_list(0, square_count)
    .sum(at => if forest.share_pool(level, at, square) { fish[at] } else { 0 })
}

// Takes all the fish out of this square's pool, and shares them.
pub fn Fishery.award(
  edit self,
  forest: Forest,
  level: Level,
  square: Square,
  sizes: PerPod,
) -> Award {
  claim @stocked == old @stocked
  claim result.square == square and result.sizes == sizes
  claim result.fish == fish_in_pool(old @in_water, forest, level, square)
  claim every pod in 0..max_pods {
    result.shares[pod] == share_of(result.fish, sizes, pod)
      and @taken[pod] == (old @taken)[pod] + result.shares[pod]
  }

  claim every at in 0..square_count {
    @in_water[at] == if forest.share_pool(level, at, square) { 0 } else { (old @in_water)[at] }
  }

  fish = empty_pool(edit @in_water, forest, level, square)
  shares = majority.shares(fish, sizes)
  for pod in 0..max_pods { @taken[pod] += shares[pod] }
  @escaped += fish - shares.sum()
  Award { square, fish, sizes, shares }
}

fn empty_pool(edit fish: Fish, forest: Forest, level: Level, square: Square) -> Size {
  claim result == fish_in_pool(old fish, forest, level, square)
  claim result + fish.sum(shoal => shoal) == (old fish).sum(shoal => shoal)
  claim every at in 0..square_count {
    fish[at] == if forest.share_pool(level, at, square) { 0 } else { (old fish)[at] }
  }

  var total = 0
  for at in 0..square_count {
    invariant total + fish.sum(shoal => shoal) == (old fish).sum(shoal => shoal)
    invariant total == range_list(0, at)
      .sum(done => if forest.share_pool(level, done, square) { (old fish)[done] } else { 0 })
    invariant every each in 0..square_count {
      fish[each]
        == if each < at and forest.share_pool(level, each, square) { 0 } else { (old fish)[each] }
    }

    if forest.share_pool(level, at, square) {
      total += fish[at]
      fish[at] = 0
    }
  }

  total
}
