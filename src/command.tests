import random
import ./cards { Play }
import ./helpers { play }

test "a run can be typed in several ways" {
  expect parse(each("3 4 5", "3-5", "5-3", " 5,3, 4\t", "3 4-5")) == :move(:play(play([3, 4, 5])))
}

test "a play's cards can be typed in any order" (meant: Play, seed: Int) {
  var rng = random.new(seed), ranks = Cards.empty().plus(meant).ranks()
  rng.shuffle(edit ranks)
  expect parse(ranks.map(rank => "{rank}").join(each(" ", ",", ", "))) == :move(:play(meant))
}

test "a span is a run of three or more, or else is refused" {
  low = each(1..=13)
  high = each(low..=13)
  line = each("{low}-{high}", "{high}-{low}")
  match high - low + 1 {
    1 => expect parse(line) fails :unknown
    2 => expect parse(line) fails :not_a_group
    size => expect parse(line) == :move(:play(Play { kind: :run, size, height: high }))
  }
}

test "words are read in either case" {
  expect parse(each("pass", " P ")) == :move(:pass)
  expect parse(each("help", "Rules", "?")) == :help
  expect (parse("Hint"), parse("count"), parse("score")) == (:hint, :count, :score)
  expect parse(each("QUIT", "q")) == :quit
}

test "each mistake is named" {
  expect parse(each("", " , ", "five", "3-", "-3", "3-4-5", "5-5", "pass 3")) fails :unknown
  expect parse(each("0", "14", "12-14", "1-99999999999")) fails :no_such_card
  expect parse(each("3 4", "3-4", "3 3 4 4", "2 2 2 2 2")) fails :not_a_group
}

test "any line gives a command or a mistake" (line: Text) {
  _ = parse(line) catch _ { return }
}
