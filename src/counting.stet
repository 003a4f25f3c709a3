// Card counting: what a player can work out about the other hands from their own and the pile.
import ./cards { Cards, Play, Rank, copies_of_rank, top_rank }
import ./deal { Deal }
import ./rules { View }

// Returns the cards that the other three players hold between them.
pub fn unseen(view: View) -> Cards {
  claim never panics
  claim every rank: Rank {
    result.count(rank) == copies_of_rank - view.hand.count(rank) - view.pile.count(rank)
  }

  Cards.counted_by(rank => copies_of_rank - view.hand.count(rank) - view.pile.count(rank))
}

// The count is never wrong, though it doesn't look at the other hands.
pub proof fn count_is_right(deal: Deal, rank: Rank) {
  claim unseen(deal.view()).count(rank)
    == deal.hands.sum(hand => hand.count(rank)) - deal.hands[deal.turn].count(rank)
}

// Estimates the chance that nobody can beat the play. It's exactly 1 when the count shows that
// nobody can, as it does for a strike.
pub fn chance_to_stand(view: View, play: Play) -> F64 {
  hidden = unseen(view)
  var chance = 1.0
  for height in play.height + 1..=min(view.sky, top_rank) {
    answer = Play { ..play, height }
    for seat, size in view.hand_sizes {
      if seat == view.seat or size < answer.size { continue }
      chance *= 1.0 - chance_to_hold(answer, hidden, share: F64(size) / F64(hidden.size()))
    }
  }

  chance
}

// Treats each hidden card as being in one player's hand with the chance `share`, independently.
fn chance_to_hold(play: Play, hidden: Cards, share: F64) -> F64 {
  var chance = 1.0
  for rank in 1..=top_rank {
    chance *= chance_of_at_least(play.count(rank), hidden.count(rank), share)
  }

  chance
}

fn chance_of_at_least(needed: Size, copies: Size, share: F64) -> F64 {
  decreases copies

  if needed == 0 { return 1.0 }
  if needed > copies { return 0.0 }

  share * chance_of_at_least(needed - 1, copies - 1, share)
    + (1.0 - share) * chance_of_at_least(needed, copies - 1, share)
}
