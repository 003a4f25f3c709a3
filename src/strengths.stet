// How well the rivals play.

pub type Strength = gentle | steady | sharp

// The strengths of Ama, Kofi and Esi, who have seats 1 to 3.
pub type Lineup = [Strength; 3]

pub const usual_lineup: Lineup = [:steady, :steady, :steady]

// A value of `--rivals`. It keeps its spelling, for the advice on a replay.
pub type Choice { spelling: Text, pub readonly first_lineup: Lineup }

pub Choice is Shown {
  fn text(self) -> Text { @spelling }
}

pub Choice is FromText {
  misfit = "must be gentle, steady or sharp, or three of those joined by commas"

  fn read(text: Str) -> Choice? {
    var named = List<Strength>()
    for name in text.split(',') { named.push(try Strength.from_name(name)) }

    match named {
      [all] => Choice { spelling: text, first_lineup: [all, all, all] }
      [ama, kofi, esi] => Choice { spelling: text, first_lineup: [ama, kofi, esi] }
      else => none
    }
  }
}
