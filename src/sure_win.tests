import random
import ./cards { Cards, Rank }
import ./deal { Deal }
import ./helpers { play, view_of }
import ./rival
import ./rules { Sky, Top }

// Seat 0's view, when the others hold just these cards between them, as evenly as they can.
fn against(others: [Rank], hand: [Rank], sky: Sky, top: [Rank] = []) -> View {
  held = Cards.of(hand + others)
  View {
    ..view_of(hand, sky, top),
    hand_sizes: [hand.size, others.size / 3, (others.size + 1) / 3, (others.size + 2) / 3],
    pile: Cards.counted_by(rank => 4 - held.count(rank)),
  }
}

fn series(plays: [List<Rank>]) -> List<Play> { plays.map(ranks => play(ranks)) }

test "the last play needn't be certain, but has to be legal" {
  expect best(view_of([2, 2], sky: 7)) == series([[2, 2]])
  expect best(view_of([8, 8], sky: 7)) is none
  expect best(view_of([2, 2], sky: 7, top: [1])) is none
}

test "each strike lifts the sky for the plays after it" {
  expect best(view_of([7, 8, 9, 10, 11, 12, 13], sky: 11))
    == series([[7, 8, 9, 10, 11], [12], [13]])
  expect best(view_of([1, 7, 9], sky: 7)) is none
}

test "a sure win may begin by beating a play, and may break up a group" {
  expect best(view_of([4, 5, 6, 7], sky: 7, top: [2])) == series([[7], [4, 5, 6]])
  expect best(view_of([4, 5, 6, 7], sky: 7, top: [2, 2])) is none
}

test "a play is certain only if the other hands together can't beat it" {
  expect best(against([1, 1, 5, 5, 8, 9], [2, 6, 6], sky: 10)) == series([[6, 6], [2]])
  expect best(against([1, 1, 5, 5, 9, 9], [2, 6, 6], sky: 10)) is none
}

test "a play is certain if each other hand is smaller" {
  expect best(against([9, 9, 9], [2, 6, 6], sky: 10)) == series([[6, 6], [2]])
  expect best(against([9, 9, 9, 9], [2, 6, 6], sky: 10)) is none
}

test "a play is made before a strike would bring its answer into reach" {
  expect best(against([8, 8, 8, 9, 9, 9], [1, 1, 6, 6, 7, 10], sky: 7)) is none
  expect best(against([8, 8, 8, 9, 9, 9], [1, 1, 6, 6, 7, 8], sky: 7))
    == series([[1, 1], [6, 6], [7], [8]])
}

test "the best has the fewest plays, and then the lower plays in turn" {
  others: List<Rank> = [1, 1, 1]
  expect best(against(others, [2, 3, 4, 9], sky: 14)) == series([[2, 3, 4], [9]])
  expect best(against(others, [2, 5, 8], sky: 14)) == series([[2], [5], [8]])
  expect best(against(others, [3, 4, 5, 5, 5], sky: 14)) == series([[3, 4, 5], [5, 5]])
  expect best(against(others, [3, 4, 5, 5, 5, 5], sky: 14)) == series([[5, 5, 5], [3, 4, 5]])
}

test "a search of every order of a long hand ends" {
  hand: List<Rank> = [1, 2, 4, 5, 6, 7, 8, 9, 10, 11, 12, 13, 13]
  expect best(against([3, 3, 3], hand, sky: 14)) is none
}

// Lists every sure win, by the definition under "Rivals" in README.md.
fn all_sure_wins(view: View) -> List<List<Play>> {
  var wins = List<List<Play>>()
  for first in view.legal_plays() {
    var next = View { ..view, hand: view.hand.without(first), pile: view.pile.plus(first) }
    if next.hand.is_empty() {
      wins.push([first])
      continue
    }

    others = Cards.counted_by(rank => 4 - view.hand.count(rank) - view.pile.count(rank))
    answers = View { ..view, hand: others, top: Top { play: first, seat: view.seat } }.legal_plays()
    longer_hands =
      [0, 1, 2, 3].count(seat => seat != view.seat and view.hand_sizes[seat] >= first.size)
    if first.height == view.sky or answers.is_empty() or longer_hands == 0 {
      next.top = none
      if first.height == view.sky { next.sky += 1 }
      for rest in all_sure_wins(next) { wins.push([first] + rest) }
    }
  }

  wins
}

test "in real deals, it finds the best of all the sure wins" {
  var rng = random.new(3), long_wins = 0
  for number in 0..150 {
    var deal = Deal.shuffled(edit rng, leader: number % 4)
    while not deal.is_over() {
      view = deal.view()
      expected = all_sure_wins(view)
        .min_by(plays => (plays.size, plays.map(one => (one.height, -one.size, one.kind is :run))))
      expect best(view) == expected
      if expected is some(plays) and plays.size >= 3 { long_wins += 1 }

      _ = deal.make(rival.choose(view, :steady))
    }
  }

  expect long_wins >= 50
}
