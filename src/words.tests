import ./command
import ./helpers { deal_of, play, view_of }

test "a play that's shown can be typed back" (shown: Play) {
  expect command.parse(play_text(shown)) == :move(:play(shown))
}

test "the sky is drawn through the hand" {
  expect position(view_of([9, 1, 7, 7], sky: 7))
    == "  Cards left: Ama 16, Kofi 16, Esi 16\n  Your hand:  1 7 7  ~~ sky 7 ~~  9"
  expect position(view_of([9], sky: 8)).ends_with("Your hand:  ~~ sky 8 ~~  9")
  expect position(view_of([13], sky: 14)).ends_with("Your hand:  13  ~~ sky far away ~~")
}

test "each rival's name goes with its own number of cards" {
  expect position(deal_of([1], [2, 3], [4, 5, 6]).view())
    .starts_with("  Cards left: Ama 2, Kofi 3, Esi 46\n")
}

test "a follower is shown every answer" {
  expect prompt(view_of([3, 4, 5, 6, 7, 8], sky: 7, top: [1, 2, 3]))
    == "Beat Esi's 1-3 with 3-5, 4-6 or 5-7, or pass."
}

fn tell(edit deal: Deal, move: Move) -> Text {
  before = deal.view()
  outcome = deal.make(move)
  report(before, move, outcome, deal)
}

test "a deal is told move by move, and then settled" {
  var deal = deal_of([8, 9], [1, 1, 7, 8], [2])
  expect tell(edit deal, :pass) == "You have nothing in reach to lead."
  expect tell(edit deal, :play(play([1, 1]))) == "Ama plays 1 1."
  expect tell(edit deal, :pass) == "Kofi passes."
  expect tell(edit deal, :pass) == "Esi passes."
  expect tell(edit deal, :pass) == "You can't beat that, and pass.\n-- Ama wins the round."
  expect tell(edit deal, :play(play([7])))
    == "Ama plays 7.\n^^ THUMP! Ama strikes the sky, and it rises to 8."
  expect tell(edit deal, :play(play([8]))) == "Ama plays 8 and goes out!"

  var scores = Scores()
  scores.settle(deal)
  expect settlement(deal, Scores(), scores).lines().first_items(3) == [
    "         Deal  Match  Cards left",
    "  You      -2     -2  8 9",
    "  Ama     +48    +48  out",
  ]
  expect standings(scores) == "Scores: Ama +48, Kofi -1, You -2, Esi -45."
  expect verdict(scores) == "Ama wins the match!"
}

test "the player can win the match" {
  var deal = deal_of([4], [1], [2]), scores = Scores()
  _ = deal.make(:play(play([4])))
  scores.settle(deal)
  expect verdict(scores) == "You win the match!"
}

test "a tied match is shared" {
  expect verdict(Scores()) == "You, Ama, Kofi and Esi share the match."
}
