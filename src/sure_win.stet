// Finds a way to go out that nobody can stop, from what one player can see.
import ./cards { Play, top_rank }
import ./counting { unseen }
import ./rules { View }

// Returns the plays of the best sure win, in order, or none if there's no sure win.
pub fn best(view: View) -> List<Play>? {
  var known = Map<View, List<Play>?>()
  search(view, edit known)
}

// The same cards can be shed in billions of orders, but a hand has at most 8,192 parts, so each
// position's answer is kept in `known`.
fn search(view: View, edit known: Map<View, List<Play>?>) -> List<Play>? {
  decreases view.hand.size()

  if view.way_out() is some(all) { return [all] }
  if known.get(view) is some(answer) { return answer }

  var found: List<Play>? = none
  for play in view.legal_plays() {
    if not is_certain(view, play) { continue }

    rest = search(view.after_winning(play), edit known) else continue
    plays = [play] + rest
    if found is some(other) and not starts_better(plays, other) { continue }
    found = plays
  }

  known[view] = found
  found
}

// The search compares only wins whose first plays differ, so it needn't look at the later ones.
fn starts_better(a: [Play], b: [Play]) -> Bool {
  a.size < b.size or (a.size == b.size and a[0].order() < b[0].order())
}

// Whether the play wins its round however the hidden cards lie. Nothing in reach beats a strike.
fn is_certain(view: View, play: Play) -> Bool {
  if every seat, size in view.hand_sizes { seat == view.seat or size < play.size } { return true }

  hidden = unseen(view)
  every height in play.height + 1..=min(view.sky, top_rank) {
    not hidden.holds(Play { ..play, height })
  }
}
