import ./helpers { play, view_of }

test "a strike always stands" {
  expect chance_to_stand(view_of([6, 7], sky: 7), play([7])) == 1.0
}

test "a pair stands once too few taller cards are left in reach" {
  view = view_of([6, 6, 7], sky: 7)
  expect chance_to_stand(view, play([6, 6])) < 1.0
  expect chance_to_stand(View { ..view, pile: Cards.of([7, 7]) }, play([6, 6])) == 1.0
}

test "a run stands if a card that every taller run needs is gone" {
  view = view_of([1, 2, 3], sky: 7)
  expect chance_to_stand(view, play([1, 2, 3])) < 1.0
  gone = Cards.of([4, 4, 4, 4, 5, 5, 5, 5])
  expect chance_to_stand(View { ..view, pile: gone }, play([1, 2, 3])) == 1.0
}

test "a play stands if no other hand is as large" {
  view = View { ..view_of([1, 1, 1], sky: 9), hand_sizes: [3, 2, 2, 1] }
  expect chance_to_stand(view, play([1, 1, 1])) == 1.0
}

test "a taller play is likelier to stand" {
  view = view_of([2, 2, 8, 8], sky: 10)
  expect 0.0 < chance_to_stand(view, play([2, 2])) < chance_to_stand(view, play([8, 8])) < 1.0
}
