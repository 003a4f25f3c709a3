import random
import ./helpers { deal_of, play, view_of }

test "a rival goes out when it can" {
  expect choose(view_of([4, 5, 6, 7], sky: 7)) == :play(play([4, 5, 6, 7]))
  expect choose(view_of([6, 6], sky: 9, top: [2, 2])) == :play(play([6, 6]))

  var deal = deal_of([3, 3, 3], [1], [2])
  expect take_turn(edit deal) == (:play(play([3, 3, 3])), :went_out)
}

test "a rival doesn't overshoot to go out" {
  expect choose(view_of([8, 8], sky: 7)) == :pass
  expect choose(view_of([6, 7, 8], sky: 7)) is :play(one) and one.size == 1
}

test "a rival keeps a run whole rather than follow a lone card" {
  expect choose(view_of([1, 1, 3, 4, 5, 9], sky: 7, top: [3])) == :pass
}

test "a rival strikes to bring its last card into reach" {
  expect choose(view_of([7, 8], sky: 7, top: [2])) == :play(play([7]))
}

test "a rival's lead depends on the count" {
  expect choose(view_of([2, 2, 12], sky: 14, gone: [13, 13, 13, 13])) == :play(play([12]))
  expect choose(view_of([2, 2, 12], sky: 14, gone: [13])) == :play(play([2, 2]))
}

test "a rival doesn't feed a lone card to a player with one left" {
  view = view_of([2, 4, 4, 6, 6], sky: 9)
  expect choose(view) == :play(play([2]))
  expect choose(View { ..view, hand_sizes: [5, 1, 23, 23] }) is :play(lead) and lead.size == 2
}

test "a rival tries to block the next player's last card" {
  view = view_of([2, 2, 8, 10, 11], sky: 14, top: [2])
  expect choose(view) is :play(_)

  // The next player holds one of these. Any of them beats the 2, but only two beat an 11.
  unseen = Cards.of([8, 10, 11, 12, 13])
  pile = Cards.counted_by(rank => 4 - view.hand.count(rank) - unseen.count(rank))
  expect choose(View { ..view, pile, hand_sizes: [5, 1, 2, 2] }) == :play(play([11]))
}

test "another player's short hand never scares a rival into passing" {
  var rng = random.new(1)
  for number in 0..100 {
    var deal = Deal.shuffled(edit rng, leader: number % 4)
    while not deal.is_over() {
      view = deal.view()
      (move, _) = take_turn(edit deal)
      top = view.top else continue
      if move is :pass { continue }

      for seat, size in view.hand_sizes {
        // The play may be a block of a hand that's just its size, and a smaller one needs no block.
        if seat == view.seat or size == top.play.size { continue }
        for fewer in 1..size {
          var threatened = copy view
          threatened.hand_sizes[seat] = fewer
          expect choose(threatened) is :play(_)
        }
      }
    }
  }
}

// Sheds as many cards as it can, as low as it can.
fn greedy_move(view: View) -> Move {
  most = view.legal_plays().min_by(one => (-one.size, one.height)) else return :pass
  :play(most)
}

test "a rival wins well over its quarter of the deals against greedy players" {
  var rng = random.new(2), wins = 0
  for number in 0..400 {
    var deal = Deal.shuffled(edit rng, leader: number % 4)
    while not deal.is_over() {
      _ = deal.make(if deal.turn == 0 { choose(deal.view()) } else { greedy_move(deal.view()) })
    }

    if deal.turn == 0 { wins += 1 }
  }

  expect wins >= 160
}
