// Finds a way to go out that nobody can stop, from what one player can see.
import ./cards { Play, Rank, top_rank }
import ./counting { unseen }
import ./deal { Deal }
import ./rules { Move, Seat, Top, View }

// Whether a play is certain to win its round, as README.md has it.
pub spec fn must_stand(view: View, play: Play) -> Bool {
  play.height == view.sky
    or not any answer: Play {
      answer.kind == play.kind
        and answer.size == play.size
        and play.height < answer.height <= view.sky
        and unseen(view).holds(answer)
    }
    or every seat: Seat { seat == view.seat or view.hand_sizes[seat] < play.size }
}

pub spec fn is_sure_win(view: View, plays: [Play]) -> Bool {
  decreases plays.size

  if plays.size == 0 or not view.allows(:play(plays[0])) { return false }
  if plays.size == 1 { return view.hand.is_exactly(plays[0]) }
  must_stand(view, plays[0]) and is_sure_win(view.after_winning(plays[0]), plays[1..])
}

// The better win has fewer plays, then the lower first play, then the lower second, and so on.
pub spec fn is_as_good(a: [Play], b: [Play]) -> Bool {
  if a.size != b.size { return a.size < b.size }
  if a.size == 0 { return true }
  if a[0] == b[0] { is_as_good(a[1..], b[1..]) } else { a[0].is_lower_than(b[0]) }
}

// Whether this is the best of all the sure wins, or is none and there aren't any.
pub spec fn is_best(view: View, found: List<Play>?) -> Bool {
  (if found is some(plays) { is_sure_win(view, plays) }) and every other: List<Play> {
    if is_sure_win(view, other) { found is some(plays) and is_as_good(plays, other) }
  }
}

// Returns the plays of the best sure win, in order, or none if there's no sure win.
pub fn best(view: View) -> List<Play>? {
  claim is_best(view, result)

  var known = Map<View, List<Play>?>()
  search(view, edit known)
}

// The same cards can be shed in billions of orders, but a hand has at most 8,192 parts, so each
// position's answer is kept in `known`.
fn search(view: View, edit known: Map<View, List<Play>?>) -> List<Play>? {
  proved require every position, answer in known { is_best(position, answer) }
  claim every position, answer in known { is_best(position, answer) }
  claim is_best(view, result)
  claim if view.way_out() is some(all) { result is some(plays) and plays == [all] }
  claim terminates
  decreases view.hand.size()

  if view.way_out() is some(all) { return [all] }
  if known.get(view) is some(answer) { return answer }

  var found: List<Play>? = none
  legal = view.legal_plays()
  for at, play in legal {
    invariant every position, answer in known { is_best(position, answer) }
    invariant if found is some(plays) { is_sure_win(view, plays) and legal[..at].has(plays[0]) }
    invariant every other: List<Play> {
      if is_sure_win(view, other) and legal[..at].has(other[0]) {
        found is some(plays) and is_as_good(plays, other)
      }
    }

    if not is_certain(view, play) { continue }

    rest = search(view.after_winning(play), edit known) else continue
    plays = [play] + rest
    if found is some(other) and not starts_better(plays, other) { continue }
    found = plays
  }

  known[view] = found
  found
}

// The search compares only wins whose first plays differ, so it needn't look at the later ones.
fn starts_better(a: [Play], b: [Play]) -> Bool {
  a.size < b.size or (a.size == b.size and a[0].order() < b[0].order())
}

// Whether the play wins its round however the hidden cards lie. Nothing in reach beats a strike.
fn is_certain(view: View, play: Play) -> Bool {
  claim result == must_stand(view, play)

  if every seat, size in view.hand_sizes { seat == view.seat or size < play.size } { return true }

  hidden = unseen(view)
  every height in play.height + 1..=min(view.sky, top_rank) {
    not hidden.holds(Play { ..play, height })
  }
}

// Whether a seat that makes these plays in its turns wins within so many moves, whatever legal
// moves the others make.
spec fn wins_by(deal: Deal, seat: Seat, plays: [Play], moves: Int) -> Bool {
  decreases moves

  if deal.is_over() { return deal.turn == seat }
  if moves <= 0 { return false }
  if deal.turn != seat {
    return every move: Move {
      if deal.view().allows(move) { wins_by(deal.after(move), seat, plays, moves - 1) }
    }
  }

  plays.size > 0
    and deal.view().allows(:play(plays[0]))
    and wins_by(deal.after(:play(plays[0])), seat, plays[1..], moves - 1)
}

// However the hidden cards lie and whatever the others do, following a sure win wins the deal.
pub proof fn a_sure_win_wins(deal: Deal, plays: [Play], moves: Int) {
  require not deal.is_over() and is_sure_win(deal.view(), plays) and moves >= 4 * plays.size
  claim wins_by(deal, deal.turn, plays, moves)
  decreases plays.size

  if plays.size > 1 {
    spec played = deal.after(:play(plays[0]))
    a_certain_play_keeps_the_lead(deal, plays[0])
    if plays[0].height == deal.sky {
      a_sure_win_wins(played, plays[1..], moves - 1)
    } else {
      spec one = played.after(:pass)
      spec two = one.after(:pass)
      a_sure_win_wins(two.after(:pass), plays[1..], moves - 4)

      // Each of the three passes leads to a position that's already known to be won.
      prove wins_by(two, deal.turn, plays[1..], moves - 3)
      prove wins_by(one, deal.turn, plays[1..], moves - 2)
      prove wins_by(played, deal.turn, plays[1..], moves - 1)
    }
  }
}

pub spec fn can_only_pass(deal: Deal) -> Bool {
  not deal.is_over() and every move: Move { deal.view().allows(move) == (move is :pass) }
}

// After a certain play, the real deal comes to just the position that the search went on from.
pub proof fn a_certain_play_keeps_the_lead(deal: Deal, play: Play) {
  require not deal.is_over() and deal.view().allows(:play(play)) and must_stand(deal.view(), play)
  require not deal.hands[deal.turn].is_exactly(play)

  spec played = deal.after(:play(play))
  spec one = played.after(:pass)
  spec two = one.after(:pass)
  spec three = two.after(:pass)
  claim if play.height == deal.sky {
    not played.is_over() and played.view() == deal.view().after_winning(play)
  }

  claim if play.height < deal.sky {
    can_only_pass(played) and can_only_pass(one) and can_only_pass(two)
  }

  claim if play.height < deal.sky {
    not three.is_over() and three.view() == deal.view().after_winning(play)
  }

  if play.height < deal.sky {
    nobody_can_answer(deal, play, played)
    nobody_can_answer(deal, play, one)
    nobody_can_answer(deal, play, two)
    is_as_foreseen(deal, play, three)
  } else {
    is_as_foreseen(deal, play, played)
  }
}

// Proving this apart makes the proof above much quicker.
proof fn is_as_foreseen(deal: Deal, play: Play, later: Deal) {
  require deal.hands[deal.turn].holds(play) and later.turn == deal.turn and later.top is none
  require later.hands[deal.turn] == deal.hands[deal.turn].without(play)
  require every seat: Seat { seat == deal.turn or later.hands[seat] == deal.hands[seat] }
  require later.pile == deal.pile.plus(play)
  require later.sky == if play.height == deal.sky { deal.sky + 1 } else { deal.sky }
  claim later.view() == deal.view().after_winning(play)
}

proof fn nobody_can_answer(deal: Deal, play: Play, later: Deal) {
  require must_stand(deal.view(), play) and not later.is_over()
  require later.top == Top { play, seat: deal.turn } and later.sky == deal.sky
  require later.hands[later.turn] == deal.hands[later.turn]
  claim can_only_pass(later)

  prove every answer: Play { not later.view().allows(:play(answer)) } by {
    if later.view().allows(:play(answer)) {
      // An answer would be among the unseen cards, and no larger than the hand that holds it.
      prove unseen(deal.view()).holds(answer)
      prove later.hands[later.turn].without(answer).size() >= 0
    }
  }
}
