// Runs a match at the terminal, a deal at a time.
import io
import random
import ./deal { Deal }
import ./rules { Seat, seat_count }
import ./scores { Scores, ScoresOption }
import ./strengths { Lineup, RivalsOption, rematched, usual_lineup }
import ./turns { Quit, play_deal }
import ./words

pub type DealCount = Int where it >= 1, "must be at least 1"

// The generator as it is after a match's first shuffles, if nothing else draws from it.
spec fn rng_after(first: random.Rng, shuffles: Int) -> random.Rng {
  if shuffles <= 0 {
    first
  } else {
    shuffled_once(rng_after(first, shuffles - 1), (shuffles - 1) % seat_count)
  }
}

fn shuffled_once(take rng: random.Rng, leader: Seat) -> random.Rng {
  _ = Deal.shuffled(edit rng, leader)
  rng
}

// Whether these are the scores that the last finished deal left, or else the starting scores.
spec fn is_latest(scores: Scores, carried: ScoresOption?) -> Bool {
  if Scores.settle called {
    last Scores.settle(settled, _) returned _ and scores == settled
  } else if carried is some(option) {
    scores == option.scores
  } else {
    scores.points == [0, 0, 0, 0]
  }
}

// Whether these are the strengths that the match started with, or that were last matched.
spec fn is_due(lineup: Lineup, rivals: RivalsOption?) -> Bool {
  if rematched called {
    last rematched returned latest and lineup == latest
  } else if rivals is some(option) {
    lineup == option.first_lineup
  } else {
    every strength in lineup { strength is :steady }
  }
}

pub fn play_match(seed: Int, deals: DealCount, rivals: RivalsOption?, carried: ScoresOption?) {
  // The three functions do arithmetic on scores, which takes over 10^17 deals to overflow.
  claim never panics except ["deep recursion", Scores.settle, words.settlement, words.standings]

  // The seed fixes every deal's cards, however the earlier ones went, and the first lead rotates.
  claim before Deal.shuffled(rng, leader) {
    identical(rng, rng_after(random.new(seed), Deal.shuffled.calls.size))
      and leader == Deal.shuffled.calls.size % seat_count
  }

  claim before play_deal(deal, _, _, _) { last Deal.shuffled returned dealt and deal == dealt }

  // Only matched rivals change strength, once after each deal and by who won it.
  claim before play_deal(_, lineup, _, _) {
    is_due(lineup, rivals)
      and rematched.calls.size
        == if rivals?.is_matched else false { Scores.settle.calls.size } else { 0 }
  }

  claim before rematched(lineup, winner) {
    is_due(lineup, rivals) and last play_deal(played, _, _, _) returned _ and winner == played.turn
  }

  // The heading names the strengths that play, just when they were chosen.
  claim before words.deal_heading(_, _, _, shown) {
    if shown is some(lineup) {
      rivals is not none and is_due(lineup, rivals)
    } else {
      rivals is none
    }
  }

  // Each deal is settled once, as it ended, and on top of the deals before it.
  claim before Scores.settle(scores, deal) {
    is_latest(scores, carried)
      and Scores.settle.calls.size == Deal.shuffled.calls.size - 1
      and last play_deal(played, _, _, _) returned _
      and deal == played
  }

  claim after play_deal returned _ { Scores.settle returned _ }

  // Only quitting ends the match before its verdict.
  claim if succeeds { words.verdict called or play_deal failed Quit(_) }

  // The scores that are shown, even on quitting, are the starting ones plus every finished deal's.
  claim before words.standings(scores) {
    is_latest(scores, carried)
      and if Deal.shuffled called {
        Scores.settle.calls.size == Deal.shuffled.calls.size - 1
      } else {
        carried is not none and Scores.settle never called
      }
  }

  // A player who leaves is advised on carrying over those same scores.
  claim after play_deal failed Quit(_) { words.carry_advice called }
  claim before words.carry_advice(scores) {
    is_latest(scores, carried) and Scores.settle.calls.size == Deal.shuffled.calls.size - 1
  }

  claim after words.carry_advice returned some(line) { Console.print(line) called }

  // A deal's table is given the scores from just before that deal, and just after it.
  claim before play_deal(_, _, scores, _) { is_latest(scores, carried) }
  claim before words.settlement(deal, earlier, scores) {
    is_latest(scores, carried)
      and Scores.settle.calls.size == Deal.shuffled.calls.size
      and last play_deal(played, _, during, _) returned _
      and deal == played
      and earlier == during
  }

  claim before words.verdict(scores) {
    is_latest(scores, carried) and Scores.settle.calls.size == deals
  }

  var input = io.stdin(), rng = random.new(seed), scores = carried?.scores else Scores()
  var lineup = rivals?.first_lineup else usual_lineup
  advice = words.replay_advice(deals, seed, rivals, carried)
  Console.print(words.welcome)
  if carried is not none { Console.print("\n{words.standings(scores)}") }
  for index in 0..deals {
    invariant Deal.shuffled.calls.size == index
      and identical(rng, rng_after(random.new(seed), index))
    invariant Scores.settle.calls.size == index and is_latest(scores, carried)
    invariant is_due(lineup, rivals)

    var deal = Deal.shuffled(edit rng, leader: index % seat_count)
    shown_lineup: Lineup? = if rivals is none { none } else { lineup }
    Console.print("\n{words.deal_heading(index + 1, deals, deal, shown_lineup)}")
    play_deal(edit deal, lineup, scores, edit input) catch Quit(_) {
      Console.print("You put down the pestle. {words.standings(scores)}")
      if words.carry_advice(scores) is some(line) { Console.print(line) }
      Console.print(advice)
      return
    }

    before = scores
    scores.settle(deal)
    Console.print("\n{words.settlement(deal, before, scores)}")
    if rivals is some(option) and option.is_matched {
      lineup = rematched(lineup, winner: deal.turn)
    }
  }

  Console.print("\n{words.verdict(scores)} {advice}")
}
