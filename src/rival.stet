// The computer's player. `take_turn` is given the whole deal, to make its move in. But `choose`
// picks that move, and is given only a View, so it can't look at another hand.
import ./cards { Cards, Play }
import ./counting { chance_to_stand }
import ./deal { Deal, Outcome }
import ./groups
import ./rules { Move, Sky, View, strikes, there_is_a_move }
import ./strengths { Strength }
import ./sure_win

// What a steady rival weighs, in turns. These were chosen by playing deals against simpler players.
const height_relief = 0.04  // A group is easier to shed for each step of height.
const lead_worth = 0.6      // Winning the round lets it shed a group of its choice.
const stranded_cost = 0.2   // This is for each lift that its tallest card still needs.
const danger_cost = 1.0     // Another player might go out on top of the play that it leaves.
const way_out_worth = 10.0  // Winning the round would let it go out.

// Makes the rival's move for the player whose turn it is.
pub fn take_turn(edit deal: Deal, strength: Strength) -> (Move, Outcome) {
  proved require not deal.is_over()
  claim terminates
  claim never panics except ["deep recursion"]

  // The move is never refused, depends only on what this seat can see, and is all that's done.
  claim succeeds
    and result.0 == choose((old deal).view(), strength)
    and deal == (old deal).after(result.0)

  // A rival always goes out when its whole hand is a legal play.
  claim every play: Play {
    if (old deal).view().hand.is_exactly(play) and (old deal).view().allows(:play(play)) {
      deal.is_over() and deal.turn == (old deal).turn
    }
  }

  move = choose(deal.view(), strength)
  (move, deal.make(move))
}

pub fn choose(view: View, strength: Strength) -> Move {
  claim view.allows(result)
  claim every play: Play {
    if view.hand.is_exactly(play) and view.allows(:play(play)) { result == :play(play) }
  }

  claim if strength is :gentle and view.way_out() is none { is_gentle(view, result) }

  // A sharp rival never misses a sure win, and without one it moves as a steady one does.
  claim if strength is :sharp and sure_win.best(view) returns found {
    if found is some(plays) { result == :play(plays[0]) } else { result == steady_move(view) }
  }

  claim if strength is :steady and view.way_out() is none { result == steady_move(view) }

  if view.way_out() is some(all) { return :play(all) }

  match strength {
    :gentle => gentle_move(view)
    :steady => steady_move(view)
    :sharp => if sure_win.best(view) is some(plays) { :play(plays[0]) } else { steady_move(view) }
  }
}

spec fn is_gentle(view: View, move: Move) -> Bool {
  legal = groups.split(view.hand).filter(group => view.allows(:play(group)))
  if legal.is_empty() and view.allows(:pass) { return move is :pass }
  :play(play) = move else return false
  if legal.is_empty() { return play.size == 1 and play.height == view.hand.lowest() }
  legal.has(play) and every group in legal { not group.is_lower_than(play) }
}

// It doesn't count cards, and breaks up a group only when it has to lead.
fn gentle_move(view: View) -> Move {
  legal = groups.split(view.hand).filter(group => view.refusal(:play(group)) is none)
  if legal.min_by(group => group.order()) is some(group) { return :play(group) }
  if view.refusal(:pass) is none { return :pass }

  lowest = view.hand.lowest() else panic("a player who can't pass has a card")
  :play(Play { kind: :set, size: 1, height: lowest })
}

fn steady_move(view: View) -> Move {
  var moves = view.legal_plays().map(play => Move.play(play))
  if view.refusal(:pass) is none { moves.push(:pass) }
  proof there_is_a_move(view)
  moves.min_by(move => cost(view, move)) else panic("a player who can't play may pass")
}

// Estimates how many more turns the rival would need after this move.
fn cost(view: View, move: Move) -> F64 {
  :play(play) = move else {
    // A pass is no escape from danger, since it leaves an even lower play to beat.
    risk = if view.top is some(top) { danger(view, top.play) } else { 0.0 }
    return burden(view.hand, view.sky) + risk
  }

  rest = view.hand.without(play)
  sky = if strikes(play, view.sky) { view.sky + 1 } else { view.sky }
  has_way_out = rest.as_play() is some(last) and last.height <= sky
  gain = if has_way_out { way_out_worth } else if view.top is none { 0.0 } else { lead_worth }
  stands = chance_to_stand(view, play)
  burden(rest, sky) - stands * gain + (1.0 - stands) * danger(view, play)
}

fn burden(hand: Cards, sky: Sky) -> F64 {
  lifts_needed = if hand.highest() is some(highest) { max(highest - sky, 0) } else { 0 }
  var turns = stranded_cost * F64(lifts_needed)
  for group in groups.split(hand) { turns += 1.0 - height_relief * F64(group.height) }
  turns
}

// A play is dangerous if another player would go out by beating it.
fn danger(view: View, play: Play) -> F64 {
  could_end_deal = any seat, size in view.hand_sizes { seat != view.seat and size == play.size }
  if could_end_deal { danger_cost } else { 0.0 }
}
