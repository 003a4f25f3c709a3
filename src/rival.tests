import random
import ./helpers { deal_of, play, view_of }

test "a rival goes out when it can" {
  strength = each(Strength.all)
  expect choose(view_of([4, 5, 6, 7], sky: 7), strength) == :play(play([4, 5, 6, 7]))
  expect choose(view_of([6, 6], sky: 9, top: [2, 2]), strength) == :play(play([6, 6]))

  var deal = deal_of([3, 3, 3], [1], [2])
  expect take_turn(edit deal, strength) == (:play(play([3, 3, 3])), :went_out)
}

test "a rival doesn't overshoot to go out" {
  strength = each(Strength.all)
  expect choose(view_of([8, 8], sky: 7), strength) == :pass
  expect choose(view_of([6, 7, 8], sky: 7), strength) is :play(one) and one.size == 1
}

test "a steady rival keeps a run whole rather than follow a lone card" {
  expect choose(view_of([1, 1, 3, 4, 5, 9], sky: 7, top: [3]), :steady) == :pass
}

test "a steady rival strikes to bring its last card into reach" {
  expect choose(view_of([7, 8], sky: 7, top: [2]), :steady) == :play(play([7]))
}

test "a steady rival's lead depends on the count" {
  expect choose(view_of([2, 2, 12], sky: 14, gone: [13, 13, 13, 13]), :steady) == :play(play([12]))
  expect choose(view_of([2, 2, 12], sky: 14, gone: [13]), :steady) == :play(play([2, 2]))
}

test "a steady rival doesn't feed a lone card to a player with one left" {
  view = view_of([2, 4, 4, 6, 6], sky: 9)
  expect choose(view, :steady) == :play(play([2]))
  expect choose(View { ..view, hand_sizes: [5, 1, 23, 23] }, :steady) is :play(lead)
    and lead.size == 2
}

test "a steady rival tries to block the next player's last card" {
  view = view_of([2, 2, 8, 10, 11], sky: 14, top: [2])
  expect choose(view, :steady) is :play(_)

  // The next player holds one of these. Any of them beats the 2, but only two beat an 11.
  unseen = Cards.of([8, 10, 11, 12, 13])
  pile = Cards.counted_by(rank => 4 - view.hand.count(rank) - unseen.count(rank))
  expect choose(View { ..view, pile, hand_sizes: [5, 1, 2, 2] }, :steady) == :play(play([11]))
}

test "another player's short hand never scares a rival into passing" {
  strength = each(Strength.all)
  var rng = random.new(1)
  for number in 0..100 {
    var deal = Deal.shuffled(edit rng, leader: number % 4)
    while not deal.is_over() {
      view = deal.view()
      (move, _) = take_turn(edit deal, strength)
      top = view.top else continue
      if move is :pass { continue }

      for seat, size in view.hand_sizes {
        // The play may be a block of a hand that's just its size, and a smaller one needs no block.
        if seat == view.seat or size == top.play.size { continue }
        for fewer in 1..size {
          var threatened = copy view
          threatened.hand_sizes[seat] = fewer
          expect choose(threatened, strength) is :play(_)
        }
      }
    }
  }
}

// Sheds as many cards as it can, as low as it can.
fn greedy_move(view: View) -> Move {
  most = view.legal_plays().min_by(one => (-one.size, one.height)) else return :pass
  :play(most)
}

test "a steady rival wins well over its quarter of the deals against greedy players" {
  var rng = random.new(2), wins = 0
  for number in 0..400 {
    var deal = Deal.shuffled(edit rng, leader: number % 4)
    while not deal.is_over() {
      _ = deal.make(
        if deal.turn == 0 { choose(deal.view(), :steady) } else { greedy_move(deal.view()) }
      )
    }

    if deal.turn == 0 { wins += 1 }
  }

  expect wins >= 160
}

test "a gentle rival plays its lowest legal group" {
  expect choose(view_of([1, 2, 3, 5, 5, 9], sky: 9), :gentle) == :play(play([1, 2, 3]))
  expect choose(view_of([2, 5, 5, 7, 9], sky: 9, top: [4]), :gentle) == :play(play([7]))
}

test "of two groups as tall, a gentle rival plays the larger, and then the set" {
  expect choose(view_of([3, 4, 5, 5, 5], sky: 7), :gentle) == :play(play([3, 4, 5]))
  expect choose(view_of([3, 4, 5, 5, 5, 5], sky: 7), :gentle) == :play(play([5, 5, 5]))
}

test "a gentle rival passes rather than break a group" {
  expect choose(view_of([5, 6, 7], sky: 7, top: [2]), :gentle) == :pass
}

test "a gentle rival with no group in reach leads its lowest card alone" {
  expect choose(view_of([6, 6, 7, 7, 8, 8, 9, 9], sky: 7), :gentle) == :play(play([6]))
}

test "a sharp rival takes a sure win that a steady one misses" {
  view = view_of([7, 8, 9, 10, 11, 12, 13], sky: 11)
  expect choose(view, :steady) == :play(play([7]))
  expect choose(view, :sharp) == :play(play([7, 8, 9, 10, 11]))
}

test "a sharp rival that has a sure win wins, and until then moves as a steady one does" {
  var rng = random.new(4), long_wins = 0
  for number in 0..200 {
    var deal = Deal.shuffled(edit rng, leader: number % 4), is_sure = false
    while not deal.is_over() {
      view = deal.view()
      if view.seat != 0 {
        expect not is_sure or view.legal_plays().is_empty()
        _ = take_turn(edit deal, Strength.all[view.seat - 1])
        continue
      }

      win = sure_win.best(view)
      if win is some(plays) and plays.size >= 3 { long_wins += 1 }
      is_sure = is_sure or win is not none
      (move, _) = take_turn(edit deal, :sharp)
      expect is_sure or move == choose(view, :steady)
    }

    expect (deal.turn == 0) == is_sure
  }

  expect long_wins >= 20
}
