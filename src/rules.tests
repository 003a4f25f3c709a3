import ./helpers { play, view_of }

test "the leader may play any group up to the sky" {
  view = view_of([5, 6, 7, 7, 8], sky: 7)
  expect view.legal_plays() == [play([5]), play([6]), play([7]), play([7, 7]), play([5, 6, 7])]
  expect view.refusal(:play(play([8]))) == :above_sky
  expect view.refusal(:play(play([6, 7, 8]))) == :above_sky
  expect view.refusal(:play(play([5, 5]))) == :not_held
}

test "a follower needs the same shape, only taller" {
  view = view_of([2, 3, 4, 4, 4, 5, 6], sky: 9, top: [2, 3, 4])
  expect view.legal_plays() == [play([3, 4, 5]), play([4, 5, 6])]
  expect view.refusal(:play(play([2, 3, 4]))) == :too_low(play([2, 3, 4]))
  expect view.refusal(:play(play([4, 4, 4]))) == :wrong_shape(play([2, 3, 4]))
  expect view.refusal(:play(play([3, 4, 5, 6]))) == :wrong_shape(play([2, 3, 4]))
  expect view.refusal(:pass) is none
}

test "the leader may pass only with every card above the sky" {
  expect view_of([7, 13], sky: 7).refusal(:pass) == :must_lead
  expect view_of([8, 13], sky: 7).refusal(:pass) is none
}
