import random
import ./deal { Deal }
import ./helpers { play }

fn split_ranks(ranks: [Rank]) -> List<Play> {
  split(Cards.of(ranks)).sorted_by(group => group.height)
}

test "overlapping runs beat one long run" {
  expect split_ranks([1, 2, 3, 3, 4, 5]) == [play([1, 2, 3]), play([3, 4, 5])]
}

test "a run isn't taken if it would leave more groups" {
  expect split_ranks([4, 4, 5, 6, 6]) == [play([4, 4]), play([5]), play([6, 6])]
}

test "an empty hand has no groups" { expect split_ranks([]).is_empty() }

// Tries every play in every order.
fn can_empty(hand: Cards, turns: Int) -> Bool {
  hand.is_empty()
    or (turns > 0 and hand.plays().any(one => can_empty(hand.without(one), turns - 1)))
}

test "no way of playing a dealt hand takes fewer groups" (seed: Int) {
  var rng = random.new(seed)
  hand = Deal.shuffled(edit rng, 0).hands[0]
  expect not can_empty(hand, split(hand).size - 1)
}
