// Runs a match at the terminal, a deal at a time.
import io
import random
import ./deal { Deal }
import ./rules { Seat, seat_count }
import ./scores { Scores }
import ./setup { Setup }
import ./strengths { Lineup, rematched }
import ./turns { Quit, play_deal }
import ./words

part game_spec

pub fn play_match(setup: Setup) {
  // The three functions do arithmetic on scores, which takes over 10^17 deals to overflow.
  claim never panics except ["deep recursion", Scores.settle, words.settlement, words.standings]

  // The seed fixes every deal's cards, however the earlier ones went, and the first lead rotates.
  claim before Deal.shuffled(rng, leader) { is_next_shuffle(rng, leader, setup) }
  claim before play_deal(deal, _, _, _) { was_just_dealt(deal) }

  // Only matched rivals change strength, once after each deal and by who won it.
  claim before words.deal_heading(given, _, _, lineup) { given == setup and is_due(lineup, setup) }
  claim before play_deal(_, lineup, _, _) { is_due(lineup, setup) and rematches_keep_pace(setup) }
  claim before rematched(lineup, winner) { is_due(lineup, setup) and has_just_won(winner) }

  // Each deal is settled once, as it ended, and on top of the deals before it.
  claim after play_deal returned _ { Scores.settle returned _ }
  claim before Scores.settle(scores, deal) { is_mid_deal(scores, setup) and was_just_played(deal) }

  // The scores that are shown, even on quitting, are the starting ones plus every finished deal's.
  claim before words.standings(scores) { is_opening(scores, setup) or is_mid_deal(scores, setup) }
  claim before play_deal(_, _, scores, _) { is_latest(scores, setup) }
  claim before words.settlement(deal, earlier, scores) { spans_deal(deal, earlier, scores, setup) }
  claim before words.verdict(scores) { is_final(scores, setup) }

  // Only quitting ends the match before its verdict, and then there's advice on carrying over.
  claim if succeeds { words.verdict called or play_deal failed Quit(_) }
  claim after play_deal failed Quit(_) { words.carry_advice called }
  claim before words.carry_advice(scores) { is_mid_deal(scores, setup) }
  claim after words.carry_advice returned some(line) { Console.print(line) called }

  var input = io.stdin(), rng = random.new(setup.seed)
  var lineup = setup.first_lineup, scores = setup.first_scores
  Console.print(words.welcome)
  if setup.shows_first_scores { Console.print("\n{words.standings(scores)}") }
  for index in 0..setup.deals {
    invariant Deal.shuffled.calls.size == index
      and identical(rng, rng_after(random.new(setup.seed), index))
    invariant Scores.settle.calls.size == index and is_latest(scores, setup)
    invariant is_due(lineup, setup)

    var deal = Deal.shuffled(edit rng, leader: index % seat_count)
    Console.print("\n{words.deal_heading(setup, index + 1, deal, lineup)}")
    play_deal(edit deal, lineup, scores, edit input) catch Quit(_) {
      Console.print("You put down the pestle. {words.standings(scores)}")
      if words.carry_advice(scores) is some(line) { Console.print(line) }
      Console.print(words.replay_advice(setup))
      return
    }

    before = scores
    scores.settle(deal)
    Console.print("\n{words.settlement(deal, before, scores)}")
    if setup.is_matched { lineup = rematched(lineup, winner: deal.turn) }
  }

  Console.print("\n{words.verdict(scores)} {words.replay_advice(setup)}")
}
