import cli
import io
import ./deal { Deal }
import ./game
import ./rival
import ./rules { player }
import ./scores
import ./setup { DealCount, Setup }
import ./strengths
import ./turns

// Every move goes through one of these two, whose claims say how it's chosen.
claim never uses Deal.make except [rival.take_turn, turns.player_turn]
claim before rival.take_turn(deal, _) { deal.turn != player }

// Pestle and Sky: shed your cards before three rivals do, without overshooting the sky.
//
// A gentle rival plays its lowest legal group, and doesn't count cards.
// A steady one counts cards and weighs each move. Without --rivals, all are steady.
// A sharp one plays as a steady one does, but never misses a sure win.
// Matched rivals start gentle. All move up when you win a deal, and one that wins moves down.
//
// Scores that are carried over are each from -9999 to 9999, and must add up to zero.
data Options {
  deals: DealCount = 4,  // how many deals the match has
  seed: Int?,            // shuffle the same way as an earlier match
  // gentle, steady or sharp for all; three with commas, for Ama, Kofi and Esi; or matched
  rivals: strengths.RivalsOption?,
  // start from these four scores, for you, Ama, Kofi and Esi, as in 12,-3,-4,-5
  scores: scores.ScoresOption?,
}

Options is cli.Cli {
  deals as "--deals N", seed as "--seed N", rivals as "--rivals WHICH", scores as "--scores POINTS"
}

fn main() -> u8 {
  options = cli.read<Options>("pestle") catch e { return cli.report(e) }
  seed = options.seed else Random.below(1_000_000_000)
  game.play_match(Setup(seed, options.deals, options.rivals, options.scores)) catch e {
    return io.report(1, "pestle: {e}")
  }

  0
}
