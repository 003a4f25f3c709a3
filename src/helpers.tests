// Short ways to write cards and positions in tests.
import ./cards { Cards, Play, Rank }
import ./deal { Deal }
import ./rules { Sky, Top, View }

pub fn play(ranks: [Rank]) -> Play { Cards.of(ranks).as_play() else panic("not a set or a run") }

// Seat 0's view. The others share the unseen cards, and seat 3 made the top play, if there is one.
pub fn view_of(hand: [Rank], sky: Sky, top: [Rank] = [], gone: [Rank] = []) -> View {
  unseen = 52 - hand.size - top.size - gone.size
  View {
    seat: 0,
    hand: Cards.of(hand),
    hand_sizes: [hand.size, unseen / 3, (unseen + 1) / 3, (unseen + 2) / 3],
    pile: Cards.of(top + gone),
    top: if top.is_empty() { none } else { Top { play: play(top), seat: 3 } },
    sky,
  }
}

// Deals these hands to the first three seats and the rest of the deck to the last. Seat 0 leads.
pub fn deal_of(first: [Rank], second: [Rank], third: [Rank]) -> Deal {
  named = Cards.of(first + second + third)
  var rest = List<Rank>()
  for rank in 1..=13 { rest.grow_by(4 - named.count(rank), rank) }
  Deal([Cards.of(first), Cards.of(second), Cards.of(third), Cards.of(rest)], leader: 0)
}
