test "sets and runs are plays, in any order" {
  expect Cards.of([9]).as_play() == Play { kind: :set, size: 1, height: 9 }
  expect Cards.of([5, 5, 5, 5]).as_play() == Play { kind: :set, size: 4, height: 5 }
  expect Cards.of([3, 1, 2]).as_play() == Play { kind: :run, size: 3, height: 3 }
  expect Cards.of([1, 2, 3, 4, 5, 6, 7, 8, 9, 10, 11, 12, 13]).as_play()
    == Play { kind: :run, size: 13, height: 13 }
}

test "other groups aren't plays" {
  expect Cards.empty().as_play() is none
  expect Cards.of([4, 5]).as_play() is none
  expect Cards.of([4, 5, 7]).as_play() is none
  expect Cards.of([4, 4, 5, 6]).as_play() is none
  expect Cards.of([12, 13, 1]).as_play() is none
  expect Cards.of([2, 2, 2, 2, 2]).as_play() is none
}

test "cards are listed in order" (ranks: List<Rank>) {
  cards = Cards.of(ranks)
  expect cards.ranks() == ranks.sorted()
  expect cards.size() == ranks.size
}

test "a hand's plays are just those that it holds" (ranks: List<Rank>, play: Play) {
  hand = Cards.of(ranks)
  expect hand.plays().has(play) == hand.holds(play)
  expect hand.plus(play).plays().has(play)
  expect hand.plus(play).without(play) == hand
}
