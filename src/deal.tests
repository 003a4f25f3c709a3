import ./helpers { deal_of, play }

test "a strike lifts the sky and keeps the lead" {
  var deal = deal_of([1, 3], [7, 8, 9], [2])
  expect deal.make(:play(play([3]))) == :next_turn
  expect deal.make(:play(play([8]))) fails :above_sky
  expect deal.make(:play(play([7]))) == :struck_sky
  expect (deal.sky, deal.turn) == (8, 1) and deal.top is none
  expect deal.make(:play(play([8]))) == :struck_sky
}

test "three passes in a row win the round, and a player who passed may come back in" {
  var deal = deal_of([1, 2], [4, 6], [3, 9])
  moves: List<Move> = [:play(play([1])), :pass, :play(play([3])), :pass, :pass, :play(play([4]))]
  for move in moves + [:pass, :pass] { expect deal.make(move) == :next_turn }
  expect deal.make(:pass) == :round_won
  expect (deal.sky, deal.turn) == (7, 1) and deal.top is none
}

test "a leader with nothing in reach hands on the lead" {
  var deal = deal_of([8, 13], [1], [2])
  expect deal.make(:pass) == :next_turn
  expect deal.turn == 1 and deal.top is none
}

test "the last strike lifts the sky out of reach" {
  var deal = deal_of([1, 7, 8, 9, 10, 11, 12, 13, 13], [2], [3])
  for rank in 7..=13 { expect deal.make(:play(play([rank]))) == :struck_sky }
  expect deal.sky == 14
  expect deal.make(:play(play([13]))) == :next_turn
}

test "going out ends the deal, even with a strike" {
  var deal = deal_of([5, 6, 7], [1], [2])
  expect deal.make(:play(play([5, 6, 7]))) == :went_out
  expect deal.is_over() and (deal.turn, deal.sky) == (0, 8)
}

test "a view has each hand's size at that hand's seat" {
  var deal = deal_of([1, 3], [4, 5, 6], [2, 2, 8, 9])
  _ = deal.make(:play(play([3])))
  expect deal.view() == View {
    seat: 1,
    hand: Cards.of([4, 5, 6]),
    hand_sizes: [1, 3, 4, 43],
    pile: Cards.of([3]),
    top: Top { play: play([3]), seat: 0 },
    sky: 7,
  }
}

test "a shuffled deal has four hands of 13" (seed: Int, leader: Seat) {
  var rng = random.new(seed)
  deal = Deal.shuffled(edit rng, leader)
  expect deal.view().hand_sizes == [13, 13, 13, 13]
  expect (deal.sky, deal.turn) == (7, leader)
}

test "the shuffle favors no seat, whoever leads" {
  leader = each(0..seat_count)
  var rng = random.new(leader), dealt = [[0; top_rank]; seat_count]
  for _ in 0..1000 {
    for seat, hand in Deal.shuffled(edit rng, leader).hands {
      for rank in hand.ranks() { dealt[seat][rank - 1] += 1 }
    }
  }

  // A seat gets one card of each rank in an average deal. The margin is five standard deviations.
  expect dealt.all(counts => counts.all(count => 867 <= count <= 1133))
}

test "a deal ends even if everyone passes whenever they may" (seed: Int) {
  var rng = random.new(seed)
  var deal = Deal.shuffled(edit rng, 0), passes_in_a_row = 0
  while not deal.is_over() {
    view = deal.view()
    if view.refusal(:pass) is none {
      _ = deal.make(:pass)
      passes_in_a_row += 1
    } else {
      _ = deal.make(:play(rng.choice(view.legal_plays()) else panic("the leader has no move")))
      passes_in_a_row = 0
    }

    // Three passes end a round, and then up to three leaders have nothing in reach.
    expect passes_in_a_row <= 6
  }
}
