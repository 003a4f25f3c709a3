// The terms that the claims of `play_match` use, for the cards, the strengths and then the scores.
// Those that ask about calls see the ones that the match has made so far.
part of game

spec fn is_next_shuffle(rng: random.Rng, leader: Seat, setup: Setup) -> Bool {
  identical(rng, rng_after(random.new(setup.seed), Deal.shuffled.calls.size))
    and leader == Deal.shuffled.calls.size % seat_count
}

// The generator as it is after a match's first shuffles, if nothing else draws from it.
spec fn rng_after(first: random.Rng, shuffles: Int) -> random.Rng {
  if shuffles <= 0 {
    first
  } else {
    shuffled_once(rng_after(first, shuffles - 1), (shuffles - 1) % seat_count)
  }
}

fn shuffled_once(take rng: random.Rng, leader: Seat) -> random.Rng {
  _ = Deal.shuffled(edit rng, leader)
  rng
}

spec fn was_just_dealt(deal: Deal) -> Bool { last Deal.shuffled returned dealt and deal == dealt }

spec fn was_just_played(deal: Deal) -> Bool {
  last play_deal(played, _, _, _) returned _ and deal == played
}

spec fn has_just_won(seat: Seat) -> Bool {
  last play_deal(played, _, _, _) returned _ and seat == played.turn
}

// Whether these are the strengths that the match started with, or that were last matched.
spec fn is_due(lineup: Lineup, setup: Setup) -> Bool {
  if rematched called {
    last rematched returned latest and lineup == latest
  } else {
    lineup == setup.first_lineup
  }
}

// Whether the rivals have been rematched once for each settled deal, or never if they're not
// matched.
spec fn rematches_keep_pace(setup: Setup) -> Bool {
  rematched.calls.size == if setup.is_matched { Scores.settle.calls.size } else { 0 }
}

// How many deals have been dealt, but aren't yet in the scores.
spec fn unsettled_deals() -> Int { Deal.shuffled.calls.size - Scores.settle.calls.size }

// Whether these are the scores that the last finished deal left, or else the starting scores.
spec fn is_latest(scores: Scores, setup: Setup) -> Bool {
  if Scores.settle called {
    last Scores.settle(settled, _) returned _ and scores == settled
  } else {
    scores == setup.first_scores
  }
}

// Whether these are starting scores that are meant to be shown, and nothing has been dealt yet.
spec fn is_opening(scores: Scores, setup: Setup) -> Bool {
  setup.shows_first_scores
    and scores == setup.first_scores
    and Deal.shuffled never called
    and Scores.settle never called
}

// Whether these scores count every deal but the current one.
spec fn is_mid_deal(scores: Scores, setup: Setup) -> Bool {
  is_latest(scores, setup) and unsettled_deals() == 1
}

// Whether this deal was just played and settled, and these are the scores before and after it.
spec fn spans_deal(deal: Deal, earlier: Scores, later: Scores, setup: Setup) -> Bool {
  is_latest(later, setup)
    and unsettled_deals() == 0
    and last play_deal(played, _, during, _) returned _
    and deal == played
    and earlier == during
}

// Whether these scores count every deal of the match.
spec fn is_final(scores: Scores, setup: Setup) -> Bool {
  is_latest(scores, setup) and Scores.settle.calls.size == setup.deals
}
