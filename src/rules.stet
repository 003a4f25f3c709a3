// Which moves are allowed. The rules need only what the player whose turn it is can see.
import ./cards { Cards, Play, copies_of_rank, top_rank }

pub const seat_count = 4
pub const first_sky = 7

pub type Seat = Int where 0 <= it < seat_count

pub const player: Seat = 0  // The person at the terminal. The rivals have the other seats.

// Striking with the top rank lifts the sky one step further, out of every card's reach.
pub type Sky = Int where first_sky <= it <= top_rank + 1

pub type Move = play(Play) | pass

// The tallest play of the round so far, and who made it.
pub data Top { play: Play, seat: Seat }

pub type Refusal = not_held | above_sky | wrong_shape(Play) | too_low(Play) | must_lead

// All that one player may know. It has no other player's cards.
pub data View {
  seat: Seat,
  hand: Cards,
  hand_sizes: [Int; seat_count],
  pile: Cards,
  top: Top?,
  sky: Sky,
} where every rank in 1..=top_rank { hand.count(rank) + pile.count(rank) <= copies_of_rank }

pub fn next_seat(seat: Seat) -> Seat {
  claim result == if seat == seat_count - 1 { 0 } else { seat + 1 }

  (seat + 1) % seat_count
}

pub fn strikes(play: Play, sky: Sky) -> Bool { play.height == sky }

pub fn same_shape(a: Play, b: Play) -> Bool { a.kind == b.kind and a.size == b.size }

// The rules as README.md gives them, for claims.
pub spec fn View.allows(self, move: Move) -> Bool {
  match move {
    :pass => @top is not none
      or every rank in 1..=top_rank { rank > @sky or @hand.count(rank) == 0 }
    :play(play) => @hand.holds(play)
      and play.height <= @sky
      and if @top is some(top) {
        play.kind == top.play.kind and play.size == top.play.size and play.height > top.play.height
      }
  }
}

// Returns why the move isn't allowed, or none if it is.
pub fn View.refusal(self, move: Move) -> Refusal? {
  claim (result is none) == @allows(move)

  :play(play) = move else {
    can_reach = @hand.lowest() is some(lowest) and lowest <= @sky
    return if @top is none and can_reach { :must_lead } else { none }
  }

  if not @hand.holds(play) { return :not_held }
  if play.height > @sky { return :above_sky }
  top = try @top
  if not same_shape(play, top.play) { return :wrong_shape(top.play) }
  if play.height <= top.play.height { return :too_low(top.play) }
  none
}

pub fn View.legal_plays(self) -> List<Play> {
  claim every play: Play { result.has(play) == @allows(:play(play)) }

  @hand.plays().filter(play => @refusal(:play(play)) is none)
}

// Returns the whole hand as one play, if that's legal.
pub fn View.way_out(self) -> Play? {
  claim every play: Play {
    (result == play) == (@hand.is_exactly(play) and @allows(:play(play)))
  }

  all = try @hand.as_play()
  if @refusal(:play(all)) is none { all } else { none }
}

// What the player sees next if this play wins its round with no answer.
pub fn View.after_winning(self, play: Play) -> View {
  require @hand.holds(play)
  claim never panics
  claim result.hand.size() == @hand.size() - play.size

  hand = @hand.without(play)
  var hand_sizes = @hand_sizes
  hand_sizes[@seat] = hand.size()
  sky = if strikes(play, @sky) { @sky + 1 } else { @sky }
  View { seat: @seat, hand, hand_sizes, pile: @pile.plus(play), top: none, sky }
}

// A player who can't play may pass.
pub proof fn there_is_a_move(view: View) {
  claim view.allows(:pass) or not view.legal_plays().is_empty()

  if view.hand.lowest() is some(lowest) and not view.allows(:pass) {
    prove view.legal_plays().has(Play { kind: :set, size: 1, height: lowest })
  }
}
