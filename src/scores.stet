// The scores of a match.
import ./deal { Deal }
import ./rules { Seat, seat_count }

pub type Scores { pub readonly points: [Int; seat_count] }
  // Every point that one player wins is a point that another pays.
  claim @points[0] + @points[1] + @points[2] + @points[3] == 0

pub fn Scores.new() -> Scores { Scores { points: [0; seat_count] } }

// Each player pays the one who went out a point for every card that they still hold.
pub fn Scores.settle(edit self, deal: Deal) {
  require deal.is_over()
  claim every seat: Seat {
    if seat != deal.turn {
      @points[seat] == (old @points)[seat] - deal.hands[seat].size()
    }
  }

  // Going out always pays.
  claim @points[deal.turn] > (old @points)[deal.turn]

  for seat in 0..seat_count {
    debt = deal.hands[seat].size()
    @points[seat] -= debt
    @points[deal.turn] += debt
  }
}

// Returns the seats with the most points. There are several after a tie.
pub fn Scores.leaders(self) -> List<Seat> {
  claim every seat: Seat {
    result.count_of(seat) == if every points in @points { points <= @points[seat] } { 1 } else { 0 }
  }

  var leaders = List<Seat>()
  for seat, points in @points {
    if points == @points.max() { leaders.push(seat) }
  }

  leaders
}

type CarriedPoints = Int where -9999 <= it <= 9999  // A score may pass these during play.

// The range as the claims have it. It's apart from CarriedPoints, so that a slip in either is
// caught.
pub spec fn can_be_carried(scores: [Int]) -> Bool {
  every points in scores { -9999 <= points <= 9999 }
}

// A value of `--scores`. It keeps its spelling, for the advice on a replay.
pub type ScoresOption { spelling: Text, pub readonly scores: Scores }

pub ScoresOption is Shown {
  fn text(self) -> Text { @spelling }
}

// Whether these spell four whole numbers that are in range, and that add up to zero.
spec fn is_usable(numbers: [List<u8>]) -> Bool {
  if numbers.size != 4 { return false }
  a = parsed_int(numbers[0]) else return false
  b = parsed_int(numbers[1]) else return false
  c = parsed_int(numbers[2]) else return false
  d = parsed_int(numbers[3]) else return false
  can_be_carried([a, b, c, d]) and a + b + c + d == 0
}

pub ScoresOption is FromText {
  misfit = "must be four whole numbers from -9999 to 9999 that add up to zero, joined by commas"

  fn read(text: Str) -> ScoresOption? {
    // These claims use the prover's own terms for splitting and parsing: `remaining()` lists the
    // pieces, as bytes, and `parsed_int` gives the number that one spells. If they called `list()`,
    // which isn't known to return, the proof of `Scores.as_option` couldn't use them.
    spec numbers = text.split(',').remaining()
    claim (result is not none) == is_usable(numbers)
    claim if result is some(option) {
      option.spelling == text
        and every seat: Seat { parsed_int(numbers[seat]) == option.scores.points[seat] }
    }

    var points = List<CarriedPoints>()
    for number in text.split(',') {
      invariant points.size <= numbers.size and _rest.remaining() == numbers[points.size..]
      invariant every at, read in points { parsed_int(numbers[at]) == read }

      points.push(try CarriedPoints.of(try number.to_int()))
    }

    [you, ama, kofi, esi] = points else return none
    if you + ama + kofi + esi != 0 { return none }
    ScoresOption { spelling: text, scores: Scores { points: [you, ama, kofi, esi] } }
  }
}

// Returns the value of `--scores` that carries these scores over, or none if one is too large.
// It writes the numbers and reads them back as the next match will, so that a value which that
// match would refuse is never advised.
pub fn Scores.as_option(self) -> ScoresOption? {
  claim (result is not none) == can_be_carried(@points)
  claim if result is some(option) {
    option.scores == self and ScoresOption.read(option.text()) == option
  }

  [you, ama, kofi, esi] = @points
  spelling = "{you},{ama},{kofi},{esi}"

  // No number has a comma in it, so the reader finds the same four.
  prove spelling.split(',').remaining() == ["{you}", "{ama}", "{kofi}", "{esi}"]
  ScoresOption.read(spelling)
}
