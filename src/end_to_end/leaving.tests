// What a player who leaves a match is told about carrying the scores over.
import server/scenarios
import ../main { answers, expect_transcript, run_game }

with scenarios

type Points = Int where -9999 <= it <= 9999
type Repeats = Int where 0 <= it <= 40

// A match that's left partway, after anything from no moves to several deals.
data Sitting { seed: Int, points: [Points; 3], repeats: Repeats, types_quit: Bool }

// Returns the scores that were shown on leaving, and the lines between them and the replay advice.
fn Sitting.leave(self) -> (Text, List<Text>) {
  // Kofi's score is moved just enough for Esi's to be in range.
  [you, ama, drawn] = @points
  kofi = drawn.clamp(-9999 - you - ama, 9999 - you - ama)
  scores = "{you},{ama},{kofi},{-you - ama - kofi}"
  input = answers.repeat(@repeats) + if @types_quit { "quit\n" } else { "" }
  output = run_game("--deals 1000 --seed {@seed} --scores {scores}", input).stdout
  parting = output.cut_text("You put down the pestle. ").1 else panic("the match wasn't left")
  lines = parting.lines().map(line => "{line}")
  (lines[0], copy lines[1..lines.size - 1])
}

// Whether a new match takes these scores, if each is copied to its player's place.
fn can_start_from(shown: Str) -> Bool {
  by_seat = ["You ", "Ama ", "Kofi ", "Esi "].map(name => {
    rest = shown.cut_text(name).1 else panic("a player has no score")
    rest.cut(',').0.trim_suffix(".")
  })

  run_game("--scores {by_seat.join(",")}").exit_code == 0
}

test "quitting shows the scores to carry over, in the order of the seats" {
  expect_transcript("left.txt", "--deals 4 --seed 205", "2\npass\n7\nscore\nquit\n")
}

test "the scores to carry over are written plainly, even if no deal was finished" {
  expect_transcript("left_unplayed.txt", "--deals 3 --seed 3 --scores -11,-6,26,-9", "")

  options = "--deals 4 --seed 3 --rivals matched --scores -07,+7,-0,0"
  expect_transcript("left_respelled.txt", options, "quit\n")
}

test "scores that are at the limits can be carried over" {
  input = "1-7\n8\n7-9\n10\n4\n"
  expect_transcript("left_at_limits.txt", "--deals 2 --seed 202 --scores 9960,-9986,17,9", input)
}

test "one score past a limit makes the scores too large to carry over" {
  options = "--deals 2 --seed 202 --scores"
  input = "1-7\n8\n7-9\n10\n4\nquit\n"
  expect_transcript("left_too_high.txt", "{options} 9961,-4987,-2987,-1987", input)
  expect_transcript("left_too_low.txt", "{options} 4961,3013,2013,-9987", input)
}

test "there's no advice on carrying over four zeros" {
  options = "--deals 2 --seed 205 --scores 11,6,-26,9"
  expect_transcript("left_level.txt", options, "2\npass\n7\nquit\n")
}

test "there's no advice on carrying over after a finished match" {
  expect_transcript("finished.txt", "--deals 1 --seed 205 --scores -3,12,-4,-5", "2\npass\n7\n")
}

test "the advice on leaving carries the scores over, or warns that it can't" (sitting: Sitting) {
  (shown, advice) = sitting.leave()
  if shown == "Scores: You 0, Ama 0, Kofi 0, Esi 0." {
    expect advice.is_empty()
  } else if can_start_from(shown) {
    expect advice.size == 1
    next = run_game(advice[0].trim_prefix("To carry these scores over, use ").trim_suffix("."))
    expect next.exit_code == 0 and next.stdout.contains("\n{shown}\n\n===== Deal 1 ")
  } else {
    expect advice == ["These scores are too large to carry over."]
  }
}
