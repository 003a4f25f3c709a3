// These tests run the real main on a simulated machine.
import server/scenarios { CommandResult, run_command }
import ./words

with scenarios

fn run_game(options: Str, input: Str = "") -> CommandResult {
  var result = CommandResult {}
  scenarios.run(main, autostart: false, () => { result = run_command(options, input: input) })
  result
}

// Seed 3 gives the player 1 2 2 3 4 4 5 6 7 8 11 12 12, and the lead.
fn output_for(input: Str) -> Text {
  result = run_game("--seed 3", input)
  expect result.exit_code == 0 and result.stderr == ""
  result.stdout
}

test "a strike lifts the sky, and the player leads again" {
  expect output_for("1-7\nquit\n").ends_with("""
    ===== Deal 1 of 4 =====
    The sky hangs at 7. You lead.

      Cards left: Ama 13, Kofi 13, Esi 13
      Your hand:  1 2 2 3 4 4 5 6 7  ~~ sky 7 ~~  8 11 12 12
    Your lead. Play any set or run in reach.
    You play 1-7.
    ^^ THUMP! You strike the sky, and it rises to 8.

      Cards left: Ama 13, Kofi 13, Esi 13
      Your hand:  2 4 8  ~~ sky 8 ~~  11 12 12
    Your lead. Play any set or run in reach.
    You put down the pestle. Scores: You 0, Ama 0, Kofi 0, Esi 0.
    To play these cards again, use --deals 4 --seed 3.

    """)
}

test "a line that isn't a legal move is answered, and costs nothing" {
  (line, answer) = each(
    ("8", "That would overshoot the sky, which is at 7."),
    ("3 3", "You don't hold those cards."),
    ("pass", "You have the lead and a card in reach, so you can't pass."),
    ("1 2", "That's not a set (1 to 4 of a number) or a run (3 or more in a row)."),
    ("", "Type cards, as in 5, 5 5 or 3-6, or type pass or help."),
    ("score", "Scores: You 0, Ama 0, Kofi 0, Esi 0."),
    ("hint", "  Your groups: [2] [1-4] [4-8] [11] [12 12]\n  A rival would play 2."),
    ("help", words.help),
  )

  reply = "{answer}\nYour lead. Play any set or run in reach.\n"
  output = output_for("{line}\n2 2\n")
  expect output.contains(reply)
  expect output.replace(reply, "") == output_for("2 2\n")
}

test "a follower is told why a play doesn't answer" {
  output = output_for("1\n2 2\n7\n")
  expect output.contains("This round needs a lone card.\n")
  expect output.contains("That's no taller than 7.\n")
}

test "the count leaves out the player's hand and the pile" {
  expect output_for("1-7\ncount\n").contains("""
      Card:         1  2  3  4  5  6  7  8  9 10 11 12 13
      Rivals hold:  3  2  3  2  3  3  3  3  4  4  3  2  4
    """)
}

test "the end of the input is the same as quitting" {
  expect output_for("1") == output_for("1\nq\n8\n")
}

// Refused lines cost nothing, so these answer every question sooner or later.
const answers = "1\n2\n3\n4\n5\n6\n7\n8\n9\n10\n11\n12\n13\npass\n"

fn finish_match(options: Str) -> CommandResult { run_game(options, answers.repeat(200)) }

fn replay_options(ended: CommandResult) -> Text {
  advice = ended.stdout.cut_text("again, use ").1 else panic("no advice was printed")
  advice.trim_suffix(".\n")
}

test "matches with no seed differ" {
  first = finish_match("--deals 2")
  expect finish_match("--deals 2") != first
}

test "however a match was started, the options that it prints replay it" {
  deals = each("", "--deals 1", "--deals 2", "--deals 6")
  seed = each("", "--seed 0", "--seed {Int.min_value()}", "--seed {Int.max_value()}")

  first = finish_match("{deals} {seed}")
  expect first.stdout.contains(" the match")
  expect finish_match(replay_options(first)) == first
}

test "a match with no seed can be dealt again after leaving it" {
  input = each("quit\n", "")

  first = run_game("", input)
  expect run_game(replay_options(first), input) == first
}

test "the replay of a long match has its last deal" {
  first = finish_match("--seed 3 --deals 5")
  expect finish_match(replay_options(first)).stdout.contains("Deal 5 of 5")
}

test "a match needs a deal" {
  expect run_game("--deals 0")
    == CommandResult { exit_code: 2, stderr: "pestle: --deals: must be at least 1 (see --help)\n" }
}

const transcripts = embed "../test/matches/"

// Expects a match to succeed, and to print just what's in this file of test/matches/.
fn expect_transcript(file: Str, options: Str, input: Str) {
  (_, output) = transcripts.first_where(((name, _)) => name == file) else panic("no such file")
  expect run_game(options, input) == CommandResult { stdout: output.utf8_lossy() }
}

test "the hint shows a sure win once there is one, and following it wins" {
  input = "hint\n2\nhint\n7\nhint\n10 10\nhint\n7-9\nhint\n11\nhint\n1-5\n"

  expect_transcript("hint.txt", "--deals 1 --seed 209", input)
}

test "with no choice of rivals, neither the heading nor the advice has one" {
  expect_transcript("unplayed.txt", "--seed 3", "")
}

test "one strength is for all three rivals" {
  expect_transcript("gentle.txt", "--deals 1 --seed 236 --rivals gentle", "1\n6\n3\n3-5\n")
  expect_transcript("sharp.txt", "--deals 1 --seed 273 --rivals sharp", "1\n5\n")
}

test "three strengths are for Ama, Kofi and Esi" {
  input = "7\n2-5\n10\n9 9\n12\n13 13 13\n10\nquit\n"

  expect_transcript("mixed.txt", "--deals 2 --seed 12 --rivals sharp,gentle,steady", input)
}

test "matched rivals follow the results of the deals" {
  input = "4-7\n8\n9\n10\n11\n1-5\n7 7\n1\n7\n1 1\n6-8\n2\n"

  expect_transcript("matched.txt", "--deals 3 --seed 105 --rivals matched", input)
}

test "naming the usual strength changes only the headings and the advice" {
  spelling = each("steady", "steady,steady,steady")

  expected = finish_match("--seed 3").stdout
    .replace("=====\n", "=====\nAma is steady, Kofi is steady and Esi is steady.\n")
    .replace("--seed 3.", "--seed 3 --rivals {spelling}.")
  expect finish_match("--seed 3 --rivals {spelling}").stdout == expected
}

test "any other choice of rivals is refused before play" {
  value = each(
    "",
    "Sharp",
    "hard",
    "gentle,",
    "gentle,sharp",
    "gentle,,sharp",
    "gentle,steady,sharp,",
    "gentle,steady,sharp,sharp",
    "matched,gentle,sharp",
    "matched,matched,matched",
  )

  result = run_game("--seed 3 --rivals={value}")
  expect result.exit_code == 2 and result.stdout == "" and result.stderr.contains("--rivals")
}

test "both kinds of help name the option and each strength" {
  word = each("--rivals", "gentle", "steady", "sharp", "matched")

  expect run_game("--help").stdout.contains(word)
  expect output_for("help\n").contains(word)
}

test "carried scores count toward the winner of the match, or a tie" {
  expect_transcript(
    "carried.txt",
    "--deals 1 --seed 43 --scores 32,-9,-10,-13",
    "score\n1 1\n5\n3\n",
  )

  options = "--deals 1 --seed 1390 --rivals sharp --scores +3,-14,+15,-4"
  expect_transcript("carried_tie.txt", options, "1 1\n6-9\n1-4\n6\n")
}

test "carried scores start a new match, and still count on quitting" {
  options = "--scores -7,20,-13,0 --rivals matched --seed 37 --deals 3"

  expect_transcript("carried_quit.txt", options, "7 7\n1-8\n10\n11\n12\nscore\nquit\n")
}

test "carried scores are shown even if they're all zero" {
  expect_transcript("carried_zeros.txt", "--seed 3 --scores 0,0,0,0", "")
}

test "a score may pass the limits during play" {
  input = "1-7\n8\n9\n10 10 10\n11\n"

  expect_transcript("carried_limits.txt", "--deals 1 --seed 66 --scores 9999,-9999,0,0", input)
}

test "the printed options replay a match with carried scores" {
  first = finish_match("--deals 2 --rivals matched --scores=-09999,+9999,-0,0")
  expect finish_match(replay_options(first)) == first
}

test "scores that can't be used are refused before play" {
  value = each("5,-2,-3", "10000,-5000,-5000,0", "4,-4,0,0,", "10,0,0,0", "")

  result = run_game("--seed 3 --scores {value}")
  expect result.exit_code == 2 and result.stdout == "" and result.stderr.contains("--scores")
}

test "--help explains carried scores" {
  phrase = each("--scores", "you, Ama, Kofi and Esi", "-9999 to 9999", "add up to zero")

  expect run_game("--help").stdout.contains(phrase)
}

test "quitting shows the scores to carry over, in the order of the seats" {
  expect_transcript("left.txt", "--deals 4 --seed 205", "2\npass\n7\nscore\nquit\n")
}

test "the scores to carry over are written plainly, even if no deal was finished" {
  expect_transcript("left_unplayed.txt", "--deals 3 --seed 3 --scores -11,-6,26,-9", "")

  options = "--deals 4 --seed 3 --rivals matched --scores -07,+7,-0,0"
  expect_transcript("left_respelled.txt", options, "quit\n")
}

test "scores that are at the limits can be carried over" {
  input = "1-7\n8\n7-9\n10\n4\n"

  expect_transcript("left_at_limits.txt", "--deals 2 --seed 202 --scores 9960,-9986,17,9", input)
}

test "one score past a limit makes the scores too large to carry over" {
  options = "--deals 2 --seed 202 --scores"
  input = "1-7\n8\n7-9\n10\n4\nquit\n"

  expect_transcript("left_too_high.txt", "{options} 9961,-4987,-2987,-1987", input)
  expect_transcript("left_too_low.txt", "{options} 4961,3013,2013,-9987", input)
}

test "there's no advice on carrying over four zeros, or after a finished match" {
  expect_transcript(
    "left_level.txt",
    "--deals 2 --seed 205 --scores 11,6,-26,9",
    "2\npass\n7\nquit\n",
  )
  expect_transcript("finished.txt", "--deals 1 --seed 205 --scores -3,12,-4,-5", "2\npass\n7\n")
}

type Points = Int where -9999 <= it <= 9999
type Repeats = Int where 0 <= it <= 40

// A match that's left partway, after anything from no moves to several deals.
data Sitting { seed: Int, points: [Points; 3], repeats: Repeats, types_quit: Bool }

// Returns the scores that were shown on leaving, and the lines between them and the replay advice.
fn Sitting.leave(self) -> (Text, List<Text>) {
  // Kofi's score is moved just enough for Esi's to be in range.
  [you, ama, drawn] = @points
  kofi = drawn.clamp(-9999 - you - ama, 9999 - you - ama)
  scores = "{you},{ama},{kofi},{-you - ama - kofi}"
  input = answers.repeat(@repeats) + if @types_quit { "quit\n" } else { "" }
  output = run_game("--deals 1000 --seed {@seed} --scores {scores}", input).stdout
  parting = output.cut_text("You put down the pestle. ").1 else panic("the match wasn't left")
  lines = parting.lines().map(line => "{line}")
  (lines[0], copy lines[1..lines.size - 1])
}

// Whether a new match takes these scores, if each is copied to its player's place.
fn can_start_from(shown: Str) -> Bool {
  by_seat = ["You ", "Ama ", "Kofi ", "Esi "].map(name => {
    rest = shown.cut_text(name).1 else panic("a player has no score")
    rest.cut(',').0.trim_suffix(".")
  })

  run_game("--scores {by_seat.join(",")}").exit_code == 0
}

test "the advice on leaving carries the scores over, or warns that it can't" (sitting: Sitting) {
  (shown, advice) = sitting.leave()
  if shown == "Scores: You 0, Ama 0, Kofi 0, Esi 0." {
    expect advice.is_empty()
  } else if can_start_from(shown) {
    expect advice.size == 1
    next = run_game(advice[0].trim_prefix("To carry these scores over, use ").trim_suffix("."))
    expect next.exit_code == 0 and next.stdout.contains("\n{shown}\n\n===== Deal 1 ")
  } else {
    expect advice == ["These scores are too large to carry over."]
  }
}
