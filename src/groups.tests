import random
import ./deal { Deal }
import ./helpers { play }

fn split_ranks(ranks: [Rank]) -> List<Play> {
  split(Cards.of(ranks)).sorted_by(group => group.height)
}

test "overlapping runs beat one long run" {
  expect split_ranks([1, 2, 3, 3, 4, 5]) == [play([1, 2, 3]), play([3, 4, 5])]
}

test "a run isn't taken if it would leave more groups" {
  expect split_ranks([4, 4, 5, 6, 6]) == [play([4, 4]), play([5]), play([6, 6])]
}

test "of two splits with as many groups, the one with fewer lone cards is taken" {
  expect split_ranks([1, 2, 3, 4, 4]) == [play([1, 2, 3]), play([4, 4])]
  expect split_ranks([1, 1, 1, 2, 3, 3, 3]) == [play([1, 1]), play([3, 3]), play([1, 2, 3])]
}

test "an empty hand has no groups" { expect split_ranks([]).is_empty() }

// Tries every choice of plays. Their order doesn't matter, so each choice is tried in just one.
fn can_empty(hand: Cards, plays: [Play], turns: Int) -> Bool {
  if hand.is_empty() { return true }
  if turns == 0 { return false }

  any at, one in plays {
    hand.holds(one) and can_empty(hand.without(one), plays[at..], turns - 1)
  }
}

test "no way of playing a dealt hand takes fewer groups" (seed: Int) {
  var rng = random.new(seed)
  hand = Deal.shuffled(edit rng, 0).hands[0]
  expect can_empty(hand, hand.plays(), split(hand).size)
  expect not can_empty(hand, hand.plays(), split(hand).size - 1)
}
