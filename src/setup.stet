// What the options mean for a match. Only this file knows what it means to leave one out.
import ./scores { Scores, ScoresOption }
import ./strengths { Lineup, RivalsOption }

pub type DealCount = Int where it >= 1, "must be at least 1"

// The defaults are those of a match with no `--rivals` and no `--scores`.
pub type Setup {
  pub readonly seed: Int,
  pub readonly deals: DealCount,
  pub readonly first_lineup: Lineup = [:steady, :steady, :steady],
  pub readonly is_matched: Bool = false,
  pub readonly shows_lineup: Bool = false,
  pub readonly first_scores: Scores = Scores(),
  pub readonly shows_first_scores: Bool = false,
  pub readonly replay_options: Text,
}

pub fn Setup.new(
  seed: Int,
  deals: DealCount,
  rivals: RivalsOption?,
  carried: ScoresOption?,
) -> Setup {
  claim never panics
  claim result.seed == seed and result.deals == deals
  claim result.shows_lineup == (rivals is not none)
  claim if rivals is some(option) {
    result.first_lineup == option.first_lineup and result.is_matched == option.is_matched
  } else {
    not result.is_matched and every strength in result.first_lineup { strength is :steady }
  }

  claim result.shows_first_scores == (carried is not none)
  claim if carried is some(option) {
    result.first_scores == option.scores
  } else {
    result.first_scores.points == [0, 0, 0, 0]
  }

  var setup = Setup { seed, deals, replay_options: "--deals {deals} --seed {seed}" }
  if rivals is some(option) {
    setup.first_lineup = option.first_lineup
    setup.is_matched = option.is_matched
    setup.shows_lineup = true
    setup.replay_options.add(" --rivals {option}")
  }

  if carried is some(option) {
    setup.first_scores = option.scores
    setup.shows_first_scores = true
    setup.replay_options.add(" --scores {option}")
  }

  setup
}
