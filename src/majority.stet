// The pods, and how a pool's fish are shared among them.

import ./forest { Forest, Level }
import ./grid { Square }

pub const max_pods = 4

pub type Pod = Int where 0 <= it < max_pods
pub type PerPod = [Size; max_pods]

pub data Dolphin { pod: Pod, square: Square }

pub spec fn are_sizes_in(
  sizes: PerPod,
  dolphins: [Dolphin],
  forest: Forest,
  level: Level,
  square: Square,
) -> Bool {
  every pod in 0..max_pods {
    sizes[pod]
      == dolphins.count(each => each.pod == pod and forest.share_pool(level, each.square, square))
  }
}

// Counts each pod's dolphins in this square's pool.
pub fn sizes_in(dolphins: [Dolphin], forest: Forest, level: Level, square: Square) -> PerPod {
  claim are_sizes_in(result, dolphins, forest, level, square)

  var sizes: PerPod = [0; max_pods]
  for pod in 0..max_pods {
    sizes[pod] =
      dolphins.count(each => each.pod == pod and forest.share_pool(level, each.square, square))
  }

  sizes
}

pub spec fn is_largest(sizes: PerPod, pod: Pod) -> Bool {
  sizes[pod] > 0 and every other in 0..max_pods { sizes[other] <= sizes[pod] }
}

pub spec fn share_of(fish: Int, sizes: PerPod, pod: Pod) -> Int {
  if not is_largest(sizes, pod) { return 0 }
  fish / max(sizes.count(size => size == sizes[pod]), 1)
}

// The largest pod takes the fish. Pods that tie get equal shares, rounded down.
pub fn shares(fish: Size, sizes: PerPod) -> PerPod {
  claim every pod in 0..max_pods { result[pod] == share_of(fish, sizes, pod) }

  // No fish is made up, and bringing more dolphins than another pod never earns less than it does.
  claim result.sum() <= fish
  claim every pod in 0..max_pods {
    every other in 0..max_pods {
      if sizes[pod] >= sizes[other] { result[pod] >= result[other] }
    }
  }

  // If any dolphin is there, rounding loses fewer fish than there are pods.
  claim if sizes.sum() > 0 { fish - result.sum() < max_pods }

  largest = max(max(sizes[0], sizes[1]), max(sizes[2], sizes[3]))
  if largest == 0 { return [0; max_pods] }
  share = fish / sizes.count(size => size == largest)
  var taken: PerPod = [0; max_pods]
  for pod in 0..max_pods {
    if sizes[pod] == largest { taken[pod] = share }
  }

  taken
}

expect shares(7, [1, 2, 0, 1]) == [0, 7, 0, 0]
expect shares(7, [2, 2, 1, 0]) == [3, 3, 0, 0]
expect shares(3, [1, 1, 1, 1]) == [0, 0, 0, 0]
expect shares(7, [0, 0, 0, 0]) == [0, 0, 0, 0]
