import ./helpers { deal_of, play }

test "the player who goes out collects a point for each card left, deal after deal" {
  var deal = deal_of([4, 4], [1, 2, 3], [9]), scores = Scores()
  _ = deal.make(:play(play([4, 4])))
  scores.settle(deal)
  expect scores.points == [50, -3, -1, -46]
  scores.settle(deal)
  expect scores.points == [100, -6, -2, -92]
  expect scores.leaders() == [0]
}

test "a tie has several leaders" { expect Scores { points: [-1, 3, -5, 3] }.leaders() == [1, 3] }
