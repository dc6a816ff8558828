// Why the dolphins start on different squares, and five to a pod, and why allowed moves all stand.
part of game

proof fn dealt_in_turn(dolphins: [Dolphin], pod_count: PodCount) {
  require dolphins.size % pod_count == 0
  require every i in 0..dolphins.size { dolphins[i].pod == i % pod_count }
  claim every pod in 0..max_pods {
    dolphins.count(each => each.pod == pod)
      == if pod < pod_count { dolphins.size / pod_count } else { 0 }
  }

  prove every pod in 0..max_pods {
    dolphins.count(each => each.pod == pod)
      == if pod < pod_count { dolphins.size / pod_count } else { 0 }
  } by {
    dealt_so_far(dolphins, dolphins.size, pod_count, pod)
  }
}

proof fn dealt_so_far(dolphins: [Dolphin], dealt: Int, pod_count: PodCount, pod: Pod) {
  require 0 <= dealt <= dolphins.size
  require every i in 0..dolphins.size { dolphins[i].pod == i % pod_count }
  claim dolphins[..dealt].count(each => each.pod == pod)
    == if pod < pod_count { (dealt + pod_count - 1 - pod) / pod_count } else { 0 }

  decreases dealt

  if dealt > 0 { dealt_so_far(dolphins, dealt - 1, pod_count, pod) }
}

// Allowed moves are all added to the turn, so there can't be more of them than it has room for.
pub proof fn legal_moves_stand(game: Game, moves: [Move]) {
  claim if are_legal(game, moves) { after_moves(game, moves).moves == game.moves + moves }
  decreases moves.size

  if moves.size > 0 { legal_moves_stand(game, moves[..moves.size - 1]) }
}
