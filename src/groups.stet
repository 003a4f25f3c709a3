// Splits a hand into playable groups.
import ./cards { Cards, Play, Rank, copies_of_rank, shortest_run, top_rank }

// Returns the fewest sets and runs that use the whole hand, with the fewest lone cards on a tie.
pub fn split(hand: Cards) -> List<Play> {
  claim every rank: Rank { result.sum(group => group.count(rank)) == hand.count(rank) }
  decreases hand.size()

  // The lowest card starts a run, or else is in a set. That set may as well take every copy that's
  // left, since the other branches try taking runs out first.
  lowest = hand.lowest() else return []

  // No real hand has more copies than a set can take, but a Cards may, and that mustn't panic.
  set = Play { kind: :set, size: min(hand.count(lowest), copies_of_rank), height: lowest }
  var best = split(hand.without(set)) + [set]
  for height in lowest + shortest_run - 1..=top_rank {
    run = Play { kind: :run, size: height - lowest + 1, height }
    if not hand.holds(run) { break }

    groups = split(hand.without(run)) + [run]
    if awkwardness(groups) < awkwardness(best) { best = groups }
  }

  best
}

fn awkwardness(groups: [Play]) -> (Int, Int) {
  (groups.size, groups.count(group => group.size == 1))
}
