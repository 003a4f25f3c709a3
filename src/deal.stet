// One deal, from the shuffle until somebody goes out. Only `Deal.make` changes it.
import random
import ./cards { Cards, Play, Rank, copies_of_rank, top_rank }
import ./rules { Move, Seat, Sky, Top, View, first_sky, next_seat, seat_count, strikes }

pub type Hands = [Cards; seat_count]

pub type Deal {
  pub readonly hands: Hands,
  pub readonly pile: Cards,  // Every card that has been played, including the top play's.
  pub readonly top: Top?,
  pub readonly sky: Sky,
  pub readonly turn: Seat,  // When the deal is over, this stays with the player who went out.
}
  // Every card is in exactly one place.
  claim every rank: Rank {
    copies_held(@hands, rank) + @pile.count(rank) == copies_of_rank
  }
  // The sky is above every card that has been played.
  claim every rank: Rank {
    if rank >= @sky { @pile.count(rank) == 0 }
  }
  // Play stops with the first empty hand.
  claim every seat: Seat {
    if seat != @turn { not @hands[seat].is_empty() }
  }
  // Nobody has to beat their own play.
  claim if @top is some(top) { top.seat != @turn }
  // The sky never comes down.
  claim every method { @sky >= old @sky }

// What a move led to.
pub type Outcome =
  | next_turn
  | struck_sky
  | round_won  // Everyone else passed, so the player of the top play leads.
  | went_out

fn copies_held(hands: Hands, rank: Rank) -> Int {
  hands[0].count(rank) + hands[1].count(rank) + hands[2].count(rank) + hands[3].count(rank)
}

pub fn Deal.new(hands: Hands, leader: Seat) -> Deal {
  proved require every rank: Rank { copies_held(hands, rank) == copies_of_rank }
  require hands.all(hand => not hand.is_empty())

  Deal { hands, pile: Cards.empty(), top: none, sky: first_sky, turn: leader }
}

const deck: List<Rank> = List.filled_by(52, index => index / copies_of_rank + 1)

proof fn deck_is_whole(rank: Rank) { claim deck.count_of(rank) == copies_of_rank }

pub fn Deal.shuffled(edit rng: random.Rng, leader: Seat) -> Deal {
  claim never panics
  claim every seat: Seat { result.hands[seat].size() == 13 }
  claim result.sky == 7 and result.top is none and result.turn == leader

  var ranks = copy deck
  rng.shuffle(edit ranks)
  hands = [
    Cards.of(ranks[0..13]),
    Cards.of(ranks[13..26]),
    Cards.of(ranks[26..39]),
    Cards.of(ranks[39..52]),
  ]

  prove every rank: Rank { copies_held(hands, rank) == copies_of_rank } by { deck_is_whole(rank) }

  Deal(hands, leader)
}

pub fn Deal.is_over(self) -> Bool {
  claim result == any seat: Seat { @hands[seat].is_empty() }

  @hands[@turn].is_empty()
}

// Until the deal is over, somebody has a card in reach, so the lead can't be handed on forever.
pub proof fn somebody_can_lead(deal: Deal) {
  require not deal.is_over()
  claim any seat: Seat {
    not View { ..deal.view(), hand: deal.hands[seat], top: none }.allows(:pass)
  }

  // No card as tall as the sky has been played, so all four are still held.
  if deal.sky <= top_rank { prove copies_held(deal.hands, deal.sky) == copies_of_rank }
}

spec fn Deal.can_lead(self, seat: Seat) -> Bool {
  any rank in 1..=top_rank { rank <= @sky and @hands[seat].count(rank) > 0 }
}

// The most passes that can come before the next play. Up to three end the round, and then up to
// three leaders have nothing in reach.
spec fn Deal.passes_left(self) -> Int {
  if @top is some(top) { return 3 + (top.seat - @turn + seat_count) % seat_count }
  if @can_lead(@turn) { return 0 }
  if @can_lead(next_seat(@turn)) { return 1 }
  if @can_lead(next_seat(next_seat(@turn))) { 2 } else { 3 }
}

// The most moves that the deal can still take: a play and six passes for each card that's held.
pub spec fn Deal.moves_left(self) -> Int { 7 * (deck.size - @pile.size()) + @passes_left() }

// However the players choose, they run out of moves, so every deal ends.
pub proof fn every_move_nears_the_end(deal: Deal, move: Move) {
  require not deal.is_over() and deal.view().allows(move)
  claim 0 <= deal.after(move).moves_left() < deal.moves_left()

  somebody_can_lead(deal)
}

// What the player whose turn it is can see.
pub fn Deal.view(self) -> View {
  claim result.seat == @turn and result.hand == @hands[@turn]
  claim result.pile == @pile and result.top == @top and result.sky == @sky
  claim every seat: Seat { result.hand_sizes[seat] == @hands[seat].size() }

  View {
    seat: @turn,
    hand: @hands[@turn],
    hand_sizes: [@hands[0].size(), @hands[1].size(), @hands[2].size(), @hands[3].size()],
    pile: @pile,
    top: @top,
    sky: @sky,
  }
}

// A view gives away nothing about another hand but its size, whatever fields it gains later.
pub proof fn other_hands_are_hidden(a: Deal, b: Deal) {
  require a.turn == b.turn and a.hands[a.turn] == b.hands[b.turn]
  require a.pile == b.pile and a.top == b.top and a.sky == b.sky
  require every seat in 0..seat_count { a.hands[seat].size() == b.hands[seat].size() }
  claim identical(a.view(), b.view())
}

// Makes a move for the player whose turn it is, or fails with the reason that it's refused.
pub fn Deal.make(edit self, move: Move) -> Outcome {
  proved require not @is_over()
  claim never panics
  claim succeeds == (old self).view().allows(move)
  claim if fails { self == old self }

  // A play that neither strikes nor goes out is the one that the next player has to beat.
  claim if succeeds and move is :play(play) and play.height < old @sky and not @is_over() {
    @top == Top { play, seat: old @turn } and @turn == next_seat(old @turn)
  }

  // Each outcome is reported just when it happens.
  claim if succeeds {
    (result == :went_out) == @is_over()
      and (result == :struck_sky) == (@sky > old @sky and not @is_over())
      and (result == :round_won) == (move is :pass and old @top is some(top) and top.seat == @turn)
  }

  claim every seat: Seat {
    if seat != old @turn { @hands[seat] == (old @hands)[seat] }
  }

  // A pass leaves the play to beat as it was, unless it brings the turn back to that play's maker.
  claim if succeeds and move is :pass {
    @hands == old @hands
      and @sky == old @sky
      and @turn == next_seat(old @turn)
      and if result == :round_won { @top is none } else { @top == old @top }
  }

  // No play exceeds the sky. One that matches it lifts it, and wins the lead.
  claim if succeeds and move is :play(play) {
    play.height <= old @sky
      and @hands[old @turn] == (old @hands)[old @turn].without(play)
      and if play.height == old @sky {
        @sky == old @sky + 1 and @turn == old @turn and @top is none
      } else {
        @sky == old @sky
      }
  }

  if @view().refusal(move) is some(reason) { fail reason }

  match move {
    :play(play) => @lay_down(play)
    :pass => @pass()
  }
}

// Returns the deal that a move would leave, for claims, which can't call `make`.
pub fn Deal.after(self, move: Move) -> Deal {
  proved require not @is_over()

  var next = self
  _ = next.make(move) catch _ { return self }
  next
}

// A play that nobody answers wins the round at the third pass, and no sooner.
pub proof fn three_passes_win_the_round(deal: Deal, play: Play) {
  require not deal.is_over() and deal.view().allows(:play(play))
  require play.height < deal.sky and not deal.hands[deal.turn].is_exactly(play)

  spec played = deal.after(:play(play))
  spec one = played.after(:pass)
  spec two = one.after(:pass)
  spec three = two.after(:pass)
  claim played.top == Top { play, seat: deal.turn }
    and one.top == played.top
    and two.top == played.top
  claim three.top is none and three.turn == deal.turn
}

fn Deal.lay_down(edit self, play: Play) -> Outcome {
  proved require play.height <= @sky

  @hands[@turn] = @hands[@turn].without(play)
  @pile = @pile.plus(play)
  @top = none
  is_strike = strikes(play, @sky)
  if is_strike { @sky += 1 }
  if @hands[@turn].is_empty() { return :went_out }
  if is_strike { return :struck_sky }

  @top = Top { play, seat: @turn }
  @turn = next_seat(@turn)
  :next_turn
}

fn Deal.pass(edit self) -> Outcome {
  proved require not @is_over()

  @turn = next_seat(@turn)
  if @top is some(top) and top.seat == @turn {
    @top = none
    return :round_won
  }

  :next_turn
}
