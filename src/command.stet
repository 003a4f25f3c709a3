// Reads the lines that the player types.
import ./cards { Cards, Rank }
import ./rules { Move }

pub type Command = move(Move) | hint | count | score | help | quit

pub table Mistake | message: Str {
  unknown         | "Type cards, as in 5, 5 5 or 3-6, or type pass or help."
  no_such_card    | "The cards go from 1 to 13."
  not_a_group     | "That's not a set (1 to 4 of a number) or a run (3 or more in a row)."
}

const separators = ascii_set(" \t,")

pub fn parse(line: Str) -> Command {
  match line.trim().lower_ascii() {
    "pass" | "p" => :move(:pass)
    "hint" => :hint
    "count" => :count
    "score" | "scores" => :score
    "help" | "rules" | "?" => :help
    "quit" | "q" => :quit
    else => :move(:play(parse_cards(line).as_play() else fail Mistake.not_a_group))
  }
}

// Reads numbers and spans, such as "3 4 5" or "3-5", in any order.
fn parse_cards(line: Str) -> Cards {
  var ranks = List<Rank>()
  for word in line.trim().split_in(separators) {
    if word.is_empty() { continue }

    (first, last) = word.cut('-')
    from = parse_rank(first)
    to = parse_rank(last else first)

    // Someone who types 5-5 may mean a pair, so it mustn't play a lone 5.
    if last is not none and from == to { fail Mistake.unknown }
    for rank in min(from, to)..=max(from, to) { ranks.push(rank) }
  }

  if ranks.is_empty() { fail Mistake.unknown }
  Cards.of(ranks)
}

fn parse_rank(word: Str) -> Rank {
  number = word.parse_digits(10) else fail Mistake.unknown
  Rank.of(number) else fail Mistake.no_such_card
}
