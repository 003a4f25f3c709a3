// Runs a match at the terminal, a deal at a time.
import io
import random
import ./deal { Deal }
import ./rules { Seat, seat_count }
import ./scores { Scores }
import ./setup { Setup }
import ./strengths { Lineup, rematched }
import ./turns { Quit, play_deal }
import ./words

// The generator as it is after a match's first shuffles, if nothing else draws from it.
spec fn rng_after(first: random.Rng, shuffles: Int) -> random.Rng {
  if shuffles <= 0 {
    first
  } else {
    shuffled_once(rng_after(first, shuffles - 1), (shuffles - 1) % seat_count)
  }
}

fn shuffled_once(take rng: random.Rng, leader: Seat) -> random.Rng {
  _ = Deal.shuffled(edit rng, leader)
  rng
}

// Whether these are the scores that the last finished deal left, or else the starting scores.
spec fn is_latest(scores: Scores, setup: Setup) -> Bool {
  if Scores.settle called {
    last Scores.settle(settled, _) returned _ and scores == settled
  } else {
    scores == setup.first_scores
  }
}

// Whether these are the strengths that the match started with, or that were last matched.
spec fn is_due(lineup: Lineup, setup: Setup) -> Bool {
  if rematched called {
    last rematched returned latest and lineup == latest
  } else {
    lineup == setup.first_lineup
  }
}

pub fn play_match(setup: Setup) {
  // The three functions do arithmetic on scores, which takes over 10^17 deals to overflow.
  claim never panics except ["deep recursion", Scores.settle, words.settlement, words.standings]

  // The seed fixes every deal's cards, however the earlier ones went, and the first lead rotates.
  claim before Deal.shuffled(rng, leader) {
    identical(rng, rng_after(random.new(setup.seed), Deal.shuffled.calls.size))
      and leader == Deal.shuffled.calls.size % seat_count
  }

  claim before play_deal(deal, _, _, _) { last Deal.shuffled returned dealt and deal == dealt }

  // Only matched rivals change strength, once after each deal and by who won it.
  claim before play_deal(_, lineup, _, _) {
    is_due(lineup, setup)
      and rematched.calls.size == if setup.is_matched { Scores.settle.calls.size } else { 0 }
  }

  claim before rematched(lineup, winner) {
    is_due(lineup, setup) and last play_deal(played, _, _, _) returned _ and winner == played.turn
  }

  // The heading is given the strengths that play, and the setup, which says whether to name them.
  claim before words.deal_heading(given, _, _, lineup) { given == setup and is_due(lineup, setup) }

  // Each deal is settled once, as it ended, and on top of the deals before it.
  claim before Scores.settle(scores, deal) {
    is_latest(scores, setup)
      and Scores.settle.calls.size == Deal.shuffled.calls.size - 1
      and last play_deal(played, _, _, _) returned _
      and deal == played
  }

  claim after play_deal returned _ { Scores.settle returned _ }

  // Only quitting ends the match before its verdict.
  claim if succeeds { words.verdict called or play_deal failed Quit(_) }

  // The scores that are shown, even on quitting, are the starting ones plus every finished deal's.
  claim before words.standings(scores) {
    is_latest(scores, setup)
      and if Deal.shuffled called {
        Scores.settle.calls.size == Deal.shuffled.calls.size - 1
      } else {
        setup.shows_first_scores and Scores.settle never called
      }
  }

  // A player who leaves is advised on carrying over those same scores.
  claim after play_deal failed Quit(_) { words.carry_advice called }
  claim before words.carry_advice(scores) {
    is_latest(scores, setup) and Scores.settle.calls.size == Deal.shuffled.calls.size - 1
  }

  claim after words.carry_advice returned some(line) { Console.print(line) called }

  // A deal's table is given the scores from just before that deal, and just after it.
  claim before play_deal(_, _, scores, _) { is_latest(scores, setup) }
  claim before words.settlement(deal, earlier, scores) {
    is_latest(scores, setup)
      and Scores.settle.calls.size == Deal.shuffled.calls.size
      and last play_deal(played, _, during, _) returned _
      and deal == played
      and earlier == during
  }

  claim before words.verdict(scores) {
    is_latest(scores, setup) and Scores.settle.calls.size == setup.deals
  }

  var input = io.stdin(), rng = random.new(setup.seed)
  var lineup = setup.first_lineup, scores = setup.first_scores
  Console.print(words.welcome)
  if setup.shows_first_scores { Console.print("\n{words.standings(scores)}") }
  for index in 0..setup.deals {
    invariant Deal.shuffled.calls.size == index
      and identical(rng, rng_after(random.new(setup.seed), index))
    invariant Scores.settle.calls.size == index and is_latest(scores, setup)
    invariant is_due(lineup, setup)

    var deal = Deal.shuffled(edit rng, leader: index % seat_count)
    Console.print("\n{words.deal_heading(setup, index + 1, deal, lineup)}")
    play_deal(edit deal, lineup, scores, edit input) catch Quit(_) {
      Console.print("You put down the pestle. {words.standings(scores)}")
      if words.carry_advice(scores) is some(line) { Console.print(line) }
      Console.print(words.replay_advice(setup))
      return
    }

    before = scores
    scores.settle(deal)
    Console.print("\n{words.settlement(deal, before, scores)}")
    if setup.is_matched { lineup = rematched(lineup, winner: deal.turn) }
  }

  Console.print("\n{words.verdict(scores)} {words.replay_advice(setup)}")
}
