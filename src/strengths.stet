// How well the rivals play, and how that changes during a match.
import ./rules { Seat, player }

pub table Strength | up: Strength | down: Strength {
  gentle           | :steady      | :gentle
  steady           | :sharp       | :gentle
  sharp            | :sharp       | :steady
}

// The strengths of Ama, Kofi and Esi, who have seats 1 to 3.
pub type Lineup = [Strength; 3]

// A value of `--rivals`. It keeps its spelling, for the advice on a replay.
pub type RivalsOption {
  spelling: Text,
  pub readonly first_lineup: Lineup,
  pub readonly is_matched: Bool = false,
}

pub RivalsOption is Shown {
  fn text(self) -> Text { @spelling }
}

pub RivalsOption is FromText {
  misfit = "must be gentle, steady or sharp, three of those joined by commas, or matched"

  fn read(text: Str) -> RivalsOption? {
    if text == "matched" {
      return RivalsOption {
        spelling: text,
        first_lineup: [:gentle, :gentle, :gentle],
        is_matched: true,
      }
    }

    var named = List<Strength>()
    for name in text.split(',') { named.push(try Strength.from_name(name)) }

    match named {
      [all] => RivalsOption { spelling: text, first_lineup: [all, all, all] }
      [ama, kofi, esi] => RivalsOption { spelling: text, first_lineup: [ama, kofi, esi] }
      else => none
    }
  }
}

// Returns the strengths that matched rivals have after a deal.
pub fn rematched(lineup: Lineup, winner: Seat) -> Lineup {
  claim every at, strength in lineup {
    step = if winner == player { 1 } else if winner == at + 1 { -1 } else { 0 }
    Int(result[at]) == (Int(strength) + step).clamp(0, 2)
  }

  if winner == player { return [lineup[0].up, lineup[1].up, lineup[2].up] }

  var next = lineup
  next[winner - 1] = lineup[winner - 1].down
  next
}
