// The lines that the player reads.
import ./cards { Cards, Play, Rank, top_rank }
import ./deal { Deal, Outcome }
import ./rules { Move, Refusal, Seat, View, player, seat_count }
import ./scores { Scores, ScoresOption, can_be_carried }
import ./setup { Setup }
import ./strengths { Lineup }

const names: [Str; seat_count] = ["You", "Ama", "Kofi", "Esi"]

pub const welcome = """
  PESTLE AND SKY

  Long ago the sky hung low. A woman pounding fufu kept bumping it with her
  pestle, and each time it moved a little further off, until it was far away.

  Empty your hand before Ama, Kofi and Esi do. Type help for the rules.
  """

pub const help = """
    The cards go from 1 to 13, with four of each. The first empty hand wins.
    Play a set (5, or 5 5, up to four) or a run of three or more (3 4 5, or 3-5).
    A play is as tall as its top card, and may never be taller than the sky.
    After the lead, play the same shape and size, only taller, or pass.
    When the other three pass in a row, you win the round and lead the next.
    Match the sky exactly to strike it: you lead at once, and it rises by one.
    Whoever goes out collects a point from the others for each card they hold.
    A sure win is a series of plays that empties a hand, and that nobody can stop.
    Start with --rivals to choose how well Ama, Kofi and Esi play:
      gentle   plays its lowest legal group, and doesn't count cards
      steady   counts cards and weighs each move (the default)
      sharp    plays as steady does, but never misses a sure win
      matched  starts gentle: all move up when you win, and one that wins moves down
    Besides cards, you can type:
      pass   sit out this turn
      hint   see your hand in groups, and a sure win or a steady rival's move
      count  see which cards the rivals hold between them
      score  see the match scores
      quit   stop playing
  """

// Puts the verb in the right person, as in "You play" or "Ama plays".
fn does(seat: Seat, you_form: Str, rival_form: Str) -> Text {
  "{names[seat]} {if seat == player { you_form } else { rival_form }}"
}

// Joins items as in "a, b or c".
fn listed(items: [Text], last_joint: Str) -> Text {
  if items.size < 2 { return items.join("") }
  "{items[..items.size - 1].join(", ")} {last_joint} {items[items.size - 1]}"
}

fn spaced(ranks: [Rank]) -> Text { ranks.map(rank => "{rank}").join(" ") }

// Writes a play as the player could type it.
pub fn play_text(play: Play) -> Text {
  match play.kind {
    :set => spaced(List.filled(play.size, play.height))
    :run => "{play.height - play.size + 1}-{play.height}"
  }
}

fn shape_text(play: Play) -> Text {
  match (play.kind, play.size) {
    (:run, size) => "a run of {size}"
    (:set, 1) => "a lone card"
    (:set, 2) => "a pair"
    (:set, size) => "a set of {size}"
  }
}

pub fn deal_heading(setup: Setup, number: Int, deal: Deal, lineup: Lineup) -> Text {
  var heading = "===== Deal {number} of {setup.deals} =====\n"
  if setup.shows_lineup {
    rivals = List.filled_by(lineup.size, at => "{names[at + 1]} is {lineup[at].name}")
    heading.add("{listed(rivals, "and")}.\n")
  }

  heading + "The sky hangs at {deal.sky}. {does(deal.turn, "lead", "leads")}."
}

// Shows the hand with the sky drawn through it, so that the cards to its right are out of reach.
pub fn position(view: View) -> Text {
  ranks = view.hand.ranks()
  reach = ranks.count(rank => rank <= view.sky)
  sky: Text = if view.sky > top_rank { "~~ sky far away ~~" } else { "~~ sky {view.sky} ~~" }
  hand = [spaced(ranks[..reach]), sky, spaced(ranks[reach..])].join("  ")
  var rivals = List<Text>()
  for seat, size in view.hand_sizes {
    if seat != view.seat { rivals.push("{names[seat]} {size}") }
  }

  "  Cards left: {rivals.join(", ")}\n  Your hand:  {hand.trim()}"
}

pub fn prompt(view: View) -> Text {
  top = view.top else return "Your lead. Play any set or run in reach."
  choices = listed(view.legal_plays().map(play => play_text(play)), "or")
  "Beat {names[top.seat]}'s {play_text(top.play)} with {choices}, or pass."
}

// `move` is the advice for a player who has no sure win.
pub fn hint(groups: [Play], sure_win: List<Play>?, move: Move) -> Text {
  texts = groups.sorted_by(group => group.height).map(group => "[{play_text(group)}]")
  advice: Text = match (sure_win, move) {
    (some(plays), _) => "A sure win: {plays.map(play => play_text(play)).join(", then ")}"
    (none, :play(play)) => "A rival would play {play_text(play)}"
    (none, :pass) => "A rival would pass"
  }

  "  Your groups: {texts.join(" ")}\n  {advice}."
}

pub fn count(unseen: Cards) -> Text {
  var ranks = "  Card:       ", counts = "  Rivals hold:"
  for rank in 1..=top_rank {
    ranks.add("{rank}".pad_start(3))
    counts.add("{unseen.count(rank)}".pad_start(3))
  }

  "{ranks}\n{counts}"
}

pub fn refusal(reason: Refusal, view: View) -> Text {
  match reason {
    :not_held => "You don't hold those cards."
    :above_sky => "That would overshoot the sky, which is at {view.sky}."
    :wrong_shape(top) => "This round needs {shape_text(top)}."
    :too_low(top) => "That's no taller than {play_text(top)}."
    :must_lead => "You have the lead and a card in reach, so you can't pass."
  }
}

// Tells of a move, from what its player saw beforehand and the deal that it left.
pub fn report(before: View, move: Move, outcome: Outcome, deal: Deal) -> Text {
  action = match move {
    :play(play) => "{does(before.seat, "play", "plays")} {play_text(play)}"
    :pass => pass_text(before)
  }

  match outcome {
    :next_turn => "{action}."
    :round_won => "{action}.\n-- {does(deal.turn, "win", "wins")} the round."
    :struck_sky =>
      "{action}.\n^^ THUMP! {does(deal.turn, "strike", "strikes")} the sky, {rise(deal)}."
    :went_out => "{action} and {if before.seat == player { "go" } else { "goes" }} out!"
  }
}

// A rival's reason for passing isn't told, unless the rules give it away.
fn pass_text(view: View) -> Text {
  if view.top is none {
    return "{does(view.seat, "have", "has")} nothing in reach to lead"
  }

  if view.seat == player and view.legal_plays().is_empty() {
    return "You can't beat that, and pass"
  }

  does(view.seat, "pass", "passes")
}

// The player can't tell a rival that's holding back from one that has no answer.
pub proof fn a_pass_hides_the_hand(a: View, b: View) {
  require a.seat == b.seat and a.seat != player and a.top == b.top
  claim pass_text(a) == pass_text(b)
}

fn rise(deal: Deal) -> Text {
  if deal.sky > top_rank { return "and it flees beyond every card" }
  "and it rises to {deal.sky}"
}

// Shows the cards that each player was caught with, and what the deal did to the scores.
pub fn settlement(deal: Deal, before: Scores, after: Scores) -> Text {
  var lines: List<Text> = ["         Deal  Match  Cards left"]
  for seat, hand in deal.hands {
    change = signed(after.points[seat] - before.points[seat]).pad_start(6)
    total = signed(after.points[seat]).pad_start(6)
    left: Text = if hand.is_empty() { "out" } else { spaced(hand.ranks()) }
    lines.push("  {names[seat].pad_end(5)}{change} {total}  {left}")
  }

  lines.join("\n")
}

fn signed(points: Int) -> Text {
  if points > 0 { "+{points}" } else { "{points}" }
}

pub fn standings(scores: Scores) -> Text {
  seats = List.filled_by(seat_count, seat => seat).sorted_by(seat => -scores.points[seat])
  "Scores: {seats.map(seat => "{names[seat]} {signed(scores.points[seat])}").join(", ")}."
}

pub fn verdict(scores: Scores) -> Text {
  leaders = scores.leaders()
  if leaders is [winner] { return "{does(winner, "win", "wins")} the match!" }
  "{listed(leaders.map(seat => "{names[seat]}"), "and")} share the match."
}

// Four zeros need no advice, since that's how a new match starts.
pub fn carry_advice(scores: Scores) -> Text? {
  // The value that's advised is accepted, and starts each player on their own score.
  claim if scores.points == [0, 0, 0, 0] {
    result is none
  } else if can_be_carried(scores.points) {
    scores.as_option() is some(option)
      and result == "To carry these scores over, use --scores {option.text()}."
      and ScoresOption.read(option.text()) is some(next)
      and next.scores == scores
  } else {
    result == "These scores are too large to carry over."
  }

  if scores == Scores() { return none }
  option = scores.as_option() else return "These scores are too large to carry over."
  "To carry these scores over, use --scores {option}."
}

pub fn replay_advice(setup: Setup) -> Text {
  "To play these cards again, use {setup.replay_options}."
}
