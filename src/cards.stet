// The cards, and the groups that they can be played in. There are no suits, so cards of one rank
// are interchangeable, and a hand or a pile is just a count for each rank.

pub const top_rank = 13
pub const copies_of_rank = 4
pub const shortest_run = 3

pub type Rank = Int where 1 <= it <= top_rank

pub type Cards { counts: [Size; top_rank] }

pub fn Cards.empty() -> Cards { Cards { counts: [0; top_rank] } }

pub fn Cards.of(ranks: [Rank]) -> Cards {
  claim every rank: Rank { result.count(rank) == ranks.count_of(rank) }
  claim result.size() == ranks.size

  cards = Cards.counted_by(rank => ranks.count(each => each == rank))
  proof counts_add_up(cards, ranks, top_rank)
  cards
}

proof fn counts_add_up(cards: Cards, ranks: [Rank], up_to: Int) {
  require 0 <= up_to <= top_rank
  require every rank: Rank { cards.count(rank) == ranks.count_of(rank) }
  claim cards.counts[..up_to].sum() == ranks.count(rank => rank <= up_to)

  if up_to > 0 {
    counts_add_up(cards, ranks, up_to - 1)
    prove cards.count(up_to) == ranks.count_of(up_to)
  }
}

pub fn Cards.counted_by(count: fn(Rank) -> Size) -> Cards {
  var counts: [Size; top_rank] = [0; top_rank]
  for index in 0..top_rank { counts[index] = count(index + 1) }
  Cards { counts }
}

pub fn Cards.count(self, rank: Rank) -> Size { @counts[rank - 1] }

pub fn Cards.size(self) -> Int { @counts.sum() }

pub fn Cards.lowest(self) -> Rank? {
  @counts.find_where(count => count > 0).map(index => index + 1)
}

pub fn Cards.highest(self) -> Rank? {
  @counts.find_last_where(count => count > 0).map(index => index + 1)
}

pub fn Cards.is_empty(self) -> Bool {
  claim result == every rank: Rank { @count(rank) == 0 }
  claim result == (@size() == 0)

  @counts.all(count => count == 0)
}

// Lists the cards from lowest to highest.
pub fn Cards.ranks(self) -> List<Rank> {
  var ranks = List<Rank>()
  for rank in 1..=top_rank { ranks.grow_by(@count(rank), rank) }
  ranks
}

// A set is cards of one rank, and a run is one card each of consecutive ranks.
pub type Kind = set | run

// A play's height is the rank of its top card.
pub data Play { kind: Kind, size: Int, height: Rank } where is_group(kind, size, height)

fn is_group(kind: Kind, size: Int, height: Rank) -> Bool {
  match kind {
    :set => 1 <= size <= copies_of_rank
    :run => shortest_run <= size <= height
  }
}

// Returns how many cards of this rank the play has.
pub fn Play.count(self, rank: Rank) -> Size {
  match @kind {
    :set => if rank == @height { @size } else { 0 }
    :run => if @height - @size < rank <= @height { 1 } else { 0 }
  }
}

// The lower of two plays has the lower height, then more cards, and then a set comes before a run.
pub spec fn Play.is_lower_than(self, other: Play) -> Bool {
  if @height != other.height { return @height < other.height }
  if @size != other.size { return @size > other.size }
  @kind is :set and other.kind is :run
}

// A key that sorts lower plays first.
pub fn Play.order(self) -> (Int, Int, Bool) { (@height, -@size, @kind is :run) }

pub fn Cards.holds(self, play: Play) -> Bool {
  claim result == every rank: Rank { play.count(rank) <= @count(rank) }

  every rank in 1..=top_rank { play.count(rank) <= @count(rank) }
}

pub fn Cards.plus(self, play: Play) -> Cards {
  claim every rank: Rank { result.count(rank) == @count(rank) + play.count(rank) }
  claim result.size() == @size() + play.size

  Cards.counted_by(rank => @count(rank) + play.count(rank))
}

pub fn Cards.without(self, play: Play) -> Cards {
  require @holds(play)
  claim every rank: Rank { result.count(rank) == @count(rank) - play.count(rank) }
  claim result.size() == @size() - play.size

  Cards.counted_by(rank => @count(rank) - play.count(rank))
}

pub spec fn Cards.is_exactly(self, play: Play) -> Bool {
  every rank: Rank { @count(rank) == play.count(rank) }
}

// Returns the play that uses all of these cards, if they make one.
pub fn Cards.as_play(self) -> Play? {
  claim if result is some(play) { @is_exactly(play) }
  claim every play: Play {
    if @is_exactly(play) { result == play }
  }

  lowest = try @lowest()
  height = try @highest()
  kind: Kind = if lowest == height { :set } else { :run }
  size = if lowest == height { @count(height) } else { height - lowest + 1 }
  if not is_group(kind, size, height) { return none }

  play = Play { kind, size, height }
  if every rank in 1..=top_rank { @count(rank) == play.count(rank) } { play } else { none }
}

// Lists every play that can be made from these cards, from the lowest to the tallest.
pub fn Cards.plays(self) -> List<Play> {
  claim every play: Play { result.has(play) == @holds(play) }

  var plays = List<Play>()
  for height in 1..=top_rank {
    for size in 1..=copies_of_rank { plays.push(Play { kind: :set, size, height }) }
    for size in shortest_run..=height { plays.push(Play { kind: :run, size, height }) }
  }

  // This step makes the proof much quicker.
  prove every play: Play { plays.has(play) }
  plays.filter(play => @holds(play))
}
