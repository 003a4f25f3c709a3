// These tests run the real main on a simulated machine.
import server/scenarios { CommandResult, run_command }
import ./words

// Seed 3 gives the player 1 2 2 3 4 4 5 6 7 8 11 12 12, and the lead.
fn output_for(input: Str) -> Text {
  result = run_command("--seed 3", input: input)
  expect result.exit_code == 0 and result.stderr == ""
  result.stdout
}

test "a strike lifts the sky, and the player leads again" with scenarios {
  scenarios.run(main, autostart: false, () => {
    expect output_for("1-7\nquit\n").ends_with("""
      ===== Deal 1 of 4 =====
      The sky hangs at 7. You lead.

        Cards left: Ama 13, Kofi 13, Esi 13
        Your hand:  1 2 2 3 4 4 5 6 7  ~~ sky 7 ~~  8 11 12 12
      Your lead. Play any set or run in reach.
      You play 1-7.
      ^^ THUMP! You strike the sky, and it rises to 8.

        Cards left: Ama 13, Kofi 13, Esi 13
        Your hand:  2 4 8  ~~ sky 8 ~~  11 12 12
      Your lead. Play any set or run in reach.
      You put down the pestle. Scores: You 0, Ama 0, Kofi 0, Esi 0.
      To play these cards again, use --deals 4 --seed 3.

      """)
  })
}

test "a line that isn't a legal move is answered, and costs nothing" with scenarios {
  (line, answer) = each(
    ("8", "That would overshoot the sky, which is at 7."),
    ("3 3", "You don't hold those cards."),
    ("pass", "You have the lead and a card in reach, so you can't pass."),
    ("1 2", "That's not a set (1 to 4 of a number) or a run (3 or more in a row)."),
    ("", "Type cards, as in 5, 5 5 or 3-6, or type pass or help."),
    ("score", "Scores: You 0, Ama 0, Kofi 0, Esi 0."),
    ("hint", "  Your groups: [2] [1-4] [4-8] [11] [12 12]\n  A rival would play 2."),
    ("help", words.help),
  )

  scenarios.run(main, autostart: false, () => {
    reply = "{answer}\nYour lead. Play any set or run in reach.\n"
    output = output_for("{line}\n2 2\n")
    expect output.contains(reply)
    expect output.replace(reply, "") == output_for("2 2\n")
  })
}

test "a follower is told why a play doesn't answer" with scenarios {
  scenarios.run(main, autostart: false, () => {
    output = output_for("1\n2 2\n7\n")
    expect output.contains("This round needs a lone card.\n")
    expect output.contains("That's no taller than 7.\n")
  })
}

test "the count leaves out the player's hand and the pile" with scenarios {
  scenarios.run(main, autostart: false, () => {
    expect output_for("1-7\ncount\n").contains("""
        Card:         1  2  3  4  5  6  7  8  9 10 11 12 13
        Rivals hold:  3  2  3  2  3  3  3  3  4  4  3  2  4
      """)
  })
}

test "the end of the input is the same as quitting" with scenarios {
  scenarios.run(main, autostart: false, () => { expect output_for("1") == output_for("1\nq\n8\n") })
}

// Refused lines cost nothing, so these answer every question sooner or later.
const answers = "1\n2\n3\n4\n5\n6\n7\n8\n9\n10\n11\n12\n13\npass\n"

fn finish_match(options: Str) -> CommandResult { run_command(options, input: answers.repeat(200)) }

fn replay_options(ended: CommandResult) -> Text {
  advice = ended.stdout.cut_text("again, use ").1 else panic("no advice was printed")
  advice.trim_suffix(".\n")
}

test "matches with no seed differ" with scenarios {
  scenarios.run(main, autostart: false, () => {
    first = finish_match("--deals 2")
    expect finish_match("--deals 2") != first
  })
}

test "however a match was started, the options that it prints replay it" with scenarios {
  deals = each("", "--deals 1", "--deals 2", "--deals 6")
  seed = each("", "--seed 0", "--seed {Int.min_value()}", "--seed {Int.max_value()}")

  scenarios.run(main, autostart: false, () => {
    first = finish_match("{deals} {seed}")
    expect first.stdout.contains(" the match")
    expect finish_match(replay_options(first)) == first
  })
}

test "a match with no seed can be dealt again after leaving it" with scenarios {
  input = each("quit\n", "")

  scenarios.run(main, autostart: false, () => {
    first = run_command("", input: input)
    expect run_command(replay_options(first), input: input) == first
  })
}

test "the replay of a long match has its last deal" with scenarios {
  scenarios.run(main, autostart: false, () => {
    first = finish_match("--seed 3 --deals 5")
    expect finish_match(replay_options(first)).stdout.contains("Deal 5 of 5")
  })
}

test "a match needs a deal" with scenarios {
  scenarios.run(main, autostart: false, () => {
    expect run_command("--deals 0") == CommandResult {
      exit_code: 2,
      stderr: "pestle: --deals: must be at least 1 (see --help)\n",
    }
  })
}

const hinted_match: [u8] = embed "../test/matches/hint.txt"
const gentle_match: [u8] = embed "../test/matches/gentle.txt"
const sharp_match: [u8] = embed "../test/matches/sharp.txt"
const mixed_match: [u8] = embed "../test/matches/mixed.txt"
const matched_match: [u8] = embed "../test/matches/matched.txt"
const unplayed_match: [u8] = embed "../test/matches/unplayed.txt"

fn expect_match(options: Str, input: Str, output: [u8]) {
  expect run_command(options, input: input) == CommandResult { stdout: output.utf8_lossy() }
}

test "the hint shows a sure win once there is one, and following it wins" with scenarios {
  input = "hint\n2\nhint\n7\nhint\n10 10\nhint\n7-9\nhint\n11\nhint\n1-5\n"

  scenarios.run(main, autostart: false, () => {
    expect_match("--deals 1 --seed 209", input, hinted_match)
  })
}

test "with no choice of rivals, neither the heading nor the advice has one" with scenarios {
  scenarios.run(main, autostart: false, () => { expect_match("--seed 3", "", unplayed_match) })
}

test "one strength is for all three rivals" with scenarios {
  scenarios.run(main, autostart: false, () => {
    expect_match("--deals 1 --seed 236 --rivals gentle", "1\n6\n3\n3-5\n", gentle_match)
    expect_match("--deals 1 --seed 273 --rivals sharp", "1\n5\n", sharp_match)
  })
}

test "three strengths are for Ama, Kofi and Esi" with scenarios {
  input = "7\n2-5\n10\n9 9\n12\n13 13 13\n10\nquit\n"

  scenarios.run(main, autostart: false, () => {
    expect_match("--deals 2 --seed 12 --rivals sharp,gentle,steady", input, mixed_match)
  })
}

test "matched rivals follow the results of the deals" with scenarios {
  input = "4-7\n8\n9\n10\n11\n1-5\n7 7\n1\n7\n1 1\n6-8\n2\n"

  scenarios.run(main, autostart: false, () => {
    expect_match("--deals 3 --seed 105 --rivals matched", input, matched_match)
  })
}

test "naming the usual strength changes only the headings and the advice" with scenarios {
  spelling = each("steady", "steady,steady,steady")

  scenarios.run(main, autostart: false, () => {
    expected = finish_match("--seed 3").stdout
      .replace("=====\n", "=====\nAma is steady, Kofi is steady and Esi is steady.\n")
      .replace("--seed 3.", "--seed 3 --rivals {spelling}.")
    expect finish_match("--seed 3 --rivals {spelling}").stdout == expected
  })
}

test "any other choice of rivals is refused before play" with scenarios {
  value = each(
    "",
    "Sharp",
    "hard",
    "gentle,",
    "gentle,sharp",
    "gentle,,sharp",
    "gentle,steady,sharp,",
    "gentle,steady,sharp,sharp",
    "matched,gentle,sharp",
    "matched,matched,matched",
  )

  scenarios.run(main, autostart: false, () => {
    result = run_command("--seed 3 --rivals={value}")
    expect result.exit_code == 2 and result.stdout == "" and result.stderr.contains("--rivals")
  })
}

test "both kinds of help name the option and each strength" with scenarios {
  word = each("--rivals", "gentle", "steady", "sharp", "matched")

  scenarios.run(main, autostart: false, () => {
    expect run_command("--help").stdout.contains(word)
    expect output_for("help\n").contains(word)
  })
}

const carried_match: [u8] = embed "../test/matches/carried.txt"
const carried_quit_match: [u8] = embed "../test/matches/carried_quit.txt"
const carried_tie_match: [u8] = embed "../test/matches/carried_tie.txt"
const carried_zeros_match: [u8] = embed "../test/matches/carried_zeros.txt"
const carried_limits_match: [u8] = embed "../test/matches/carried_limits.txt"

test "carried scores count toward the winner of the match, or a tie" with scenarios {
  scenarios.run(main, autostart: false, () => {
    expect_match("--deals 1 --seed 43 --scores 32,-9,-10,-13", "score\n1 1\n5\n3\n", carried_match)

    options = "--deals 1 --seed 1390 --rivals sharp --scores +3,-14,+15,-4"
    expect_match(options, "1 1\n6-9\n1-4\n6\n", carried_tie_match)
  })
}

test "carried scores start a new match, and still count on quitting" with scenarios {
  options = "--scores -7,20,-13,0 --rivals matched --seed 37 --deals 3"

  scenarios.run(main, autostart: false, () => {
    expect_match(options, "7 7\n1-8\n10\n11\n12\nscore\nquit\n", carried_quit_match)
  })
}

test "carried scores are shown even if they're all zero" with scenarios {
  scenarios.run(main, autostart: false, () => {
    expect_match("--seed 3 --scores 0,0,0,0", "", carried_zeros_match)
  })
}

test "a score may pass the limits during play" with scenarios {
  input = "1-7\n8\n9\n10 10 10\n11\n"

  scenarios.run(main, autostart: false, () => {
    expect_match("--deals 1 --seed 66 --scores 9999,-9999,0,0", input, carried_limits_match)
  })
}

test "the printed options replay a match with carried scores" with scenarios {
  scenarios.run(main, autostart: false, () => {
    first = finish_match("--deals 2 --rivals matched --scores=-09999,+9999,-0,0")
    expect finish_match(replay_options(first)) == first
  })
}

test "scores that can't be used are refused before play" with scenarios {
  value = each("5,-2,-3", "10000,-5000,-5000,0", "4,-4,0,0,", "10,0,0,0", "")

  scenarios.run(main, autostart: false, () => {
    result = run_command("--seed 3 --scores {value}")
    expect result.exit_code == 2 and result.stdout == "" and result.stderr.contains("--scores")
  })
}

test "--help explains carried scores" with scenarios {
  phrase = each("--scores", "you, Ama, Kofi and Esi", "-9999 to 9999", "add up to zero")

  scenarios.run(main, autostart: false, () => {
    expect run_command("--help").stdout.contains(phrase)
  })
}

const left_match: [u8] = embed "../test/matches/left.txt"
const left_unplayed_match: [u8] = embed "../test/matches/left_unplayed.txt"
const left_respelled_match: [u8] = embed "../test/matches/left_respelled.txt"
const left_at_limits_match: [u8] = embed "../test/matches/left_at_limits.txt"
const left_too_high_match: [u8] = embed "../test/matches/left_too_high.txt"
const left_too_low_match: [u8] = embed "../test/matches/left_too_low.txt"
const left_level_match: [u8] = embed "../test/matches/left_level.txt"
const finished_match: [u8] = embed "../test/matches/finished.txt"

test "quitting shows the scores to carry over, in the order of the seats" with scenarios {
  scenarios.run(main, autostart: false, () => {
    expect_match("--deals 4 --seed 205", "2\npass\n7\nscore\nquit\n", left_match)
  })
}

test "the scores to carry over are written plainly, even if no deal was finished" with scenarios {
  scenarios.run(main, autostart: false, () => {
    expect_match("--deals 3 --seed 3 --scores -11,-6,26,-9", "", left_unplayed_match)

    options = "--deals 4 --seed 3 --rivals matched --scores -07,+7,-0,0"
    expect_match(options, "quit\n", left_respelled_match)
  })
}

test "scores that are at the limits can be carried over" with scenarios {
  input = "1-7\n8\n7-9\n10\n4\n"

  scenarios.run(main, autostart: false, () => {
    expect_match("--deals 2 --seed 202 --scores 9960,-9986,17,9", input, left_at_limits_match)
  })
}

test "one score past a limit makes the scores too large to carry over" with scenarios {
  options = "--deals 2 --seed 202 --scores"
  input = "1-7\n8\n7-9\n10\n4\nquit\n"

  scenarios.run(main, autostart: false, () => {
    expect_match("{options} 9961,-4987,-2987,-1987", input, left_too_high_match)
    expect_match("{options} 4961,3013,2013,-9987", input, left_too_low_match)
  })
}

test "there's no advice on carrying over four zeros, or after a finished match" with scenarios {
  scenarios.run(main, autostart: false, () => {
    expect_match("--deals 2 --seed 205 --scores 11,6,-26,9", "2\npass\n7\nquit\n", left_level_match)
    expect_match("--deals 1 --seed 205 --scores -3,12,-4,-5", "2\npass\n7\n", finished_match)
  })
}

type Points = Int where -9999 <= it <= 9999
type Repeats = Int where 0 <= it <= 40

// A match that's left partway, after anything from no moves to several deals.
data Sitting { seed: Int, points: [Points; 3], repeats: Repeats, types_quit: Bool }

// Returns the scores that were shown on leaving, and the lines between them and the replay advice.
fn Sitting.leave(self) -> (Text, List<Text>) {
  // Kofi's score is moved just enough for Esi's to be in range.
  [you, ama, drawn] = @points
  kofi = drawn.clamp(-9999 - you - ama, 9999 - you - ama)
  scores = "{you},{ama},{kofi},{-you - ama - kofi}"
  input = answers.repeat(@repeats) + if @types_quit { "quit\n" } else { "" }
  output = run_command("--deals 1000 --seed {@seed} --scores {scores}", input: input).stdout
  parting = output.cut_text("You put down the pestle. ").1 else panic("the match wasn't left")
  lines = parting.lines().map(line => "{line}")
  (lines[0], copy lines[1..lines.size - 1])
}

// Whether a new match takes these scores, if each is copied to its player's place.
fn can_start_from(shown: Str) -> Bool {
  by_seat = ["You ", "Ama ", "Kofi ", "Esi "].map(name => {
    rest = shown.cut_text(name).1 else panic("a player has no score")
    rest.cut(',').0.trim_suffix(".")
  })

  run_command("--scores {by_seat.join(",")}").exit_code == 0
}

test "the advice on leaving carries the scores over, or warns that it can't" (sitting: Sitting)
    with scenarios {
  scenarios.run(main, autostart: false, () => {
    (shown, advice) = sitting.leave()
    if shown == "Scores: You 0, Ama 0, Kofi 0, Esi 0." {
      expect advice.is_empty()
    } else if can_start_from(shown) {
      expect advice.size == 1
      next = run_command(advice[0].trim_prefix("To carry these scores over, use ").trim_suffix("."))
      expect next.exit_code == 0 and next.stdout.contains("\n{shown}\n\n===== Deal 1 ")
    } else {
      expect advice == ["These scores are too large to carry over."]
    }
  })
}
