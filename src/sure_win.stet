// Finds a way to go out that nobody can stop, from what one player can see. That it wins the
// real deal is proved in sure_win_proofs.stet.
import ./cards { Play, top_rank }
import ./counting { unseen }
import ./rules { Seat, View }

// Whether a play is certain to win its round, as README.md has it.
pub spec fn must_stand(view: View, play: Play) -> Bool {
  play.height == view.sky
    or not any answer: Play {
      answer.kind == play.kind
        and answer.size == play.size
        and play.height < answer.height <= view.sky
        and unseen(view).holds(answer)
    }
    or every seat: Seat { seat == view.seat or view.hand_sizes[seat] < play.size }
}

pub spec fn is_sure_win(view: View, plays: [Play]) -> Bool {
  decreases plays.size

  if plays.size == 0 or not view.allows(:play(plays[0])) { return false }
  if plays.size == 1 { return view.hand.is_exactly(plays[0]) }
  must_stand(view, plays[0]) and is_sure_win(view.after_winning(plays[0]), plays[1..])
}

// The better win has fewer plays, then the lower first play, then the lower second, and so on.
pub spec fn is_as_good(a: [Play], b: [Play]) -> Bool {
  if a.size != b.size { return a.size < b.size }
  if a.size == 0 { return true }
  if a[0] == b[0] { is_as_good(a[1..], b[1..]) } else { a[0].is_lower_than(b[0]) }
}

// Whether this is the best of all the sure wins, or is none and there aren't any.
pub spec fn is_best(view: View, found: List<Play>?) -> Bool {
  (if found is some(plays) { is_sure_win(view, plays) }) and every other: List<Play> {
    if is_sure_win(view, other) { found is some(plays) and is_as_good(plays, other) }
  }
}

// Returns the plays of the best sure win, in order, or none if there's no sure win.
pub fn best(view: View) -> List<Play>? {
  claim is_best(view, result)

  var known = Map<View, List<Play>?>()
  search(view, edit known)
}

// The same cards can be shed in billions of orders, but a hand has at most 8,192 parts, so each
// position's answer is kept in `known`.
fn search(view: View, edit known: Map<View, List<Play>?>) -> List<Play>? {
  proved require every position, answer in known { is_best(position, answer) }
  claim every position, answer in known { is_best(position, answer) }
  claim is_best(view, result)
  claim if view.way_out() is some(all) { result is some(plays) and plays == [all] }
  claim terminates
  decreases view.hand.size()

  if view.way_out() is some(all) { return [all] }
  if known.get(view) is some(answer) { return answer }

  var found: List<Play>? = none
  legal = view.legal_plays()
  for at, play in legal {
    invariant every position, answer in known { is_best(position, answer) }
    invariant if found is some(plays) { is_sure_win(view, plays) and legal[..at].has(plays[0]) }
    invariant every other: List<Play> {
      if is_sure_win(view, other) and legal[..at].has(other[0]) {
        found is some(plays) and is_as_good(plays, other)
      }
    }

    if not is_certain(view, play) { continue }

    rest = search(view.after_winning(play), edit known) else continue
    plays = [play] + rest
    if found is some(other) and not starts_better(plays, other) { continue }
    found = plays
  }

  known[view] = found
  found
}

// The search compares only wins whose first plays differ, so it needn't look at the later ones.
fn starts_better(a: [Play], b: [Play]) -> Bool {
  a.size < b.size or (a.size == b.size and a[0].order() < b[0].order())
}

// Whether the play wins its round however the hidden cards lie. Nothing in reach beats a strike.
fn is_certain(view: View, play: Play) -> Bool {
  claim result == must_stand(view, play)

  if every seat, size in view.hand_sizes { seat == view.seat or size < play.size } { return true }

  hidden = unseen(view)
  every height in play.height + 1..=min(view.sky, top_rank) {
    not hidden.holds(Play { ..play, height })
  }
}
