// What the player can type in a turn, and how it's answered.
import server/scenarios
import ../main { expect_transcript, run_game }
import ../words

with scenarios

// Seed 3 gives the player 1 2 2 3 4 4 5 6 7 8 11 12 12, and the lead.
fn output_for(input: Str) -> Text {
  result = run_game("--seed 3", input)
  expect result.exit_code == 0 and result.stderr == ""
  result.stdout
}

test "a strike lifts the sky, and the player leads again" {
  expect output_for("1-7\nquit\n").ends_with("""
    ===== Deal 1 of 4 =====
    The sky hangs at 7. You lead.

      Cards left: Ama 13, Kofi 13, Esi 13
      Your hand:  1 2 2 3 4 4 5 6 7  ~~ sky 7 ~~  8 11 12 12
    Your lead. Play any set or run in reach.
    You play 1-7.
    ^^ THUMP! You strike the sky, and it rises to 8.

      Cards left: Ama 13, Kofi 13, Esi 13
      Your hand:  2 4 8  ~~ sky 8 ~~  11 12 12
    Your lead. Play any set or run in reach.
    You put down the pestle. Scores: You 0, Ama 0, Kofi 0, Esi 0.
    To play these cards again, use --deals 4 --seed 3.

    """)
}

test "a line that isn't a legal move is answered, and costs nothing" {
  (line, answer) = each(
    ("8", "That would overshoot the sky, which is at 7."),
    ("3 3", "You don't hold those cards."),
    ("pass", "You have the lead and a card in reach, so you can't pass."),
    ("1 2", "That's not a set (1 to 4 of a number) or a run (3 or more in a row)."),
    ("", "Type cards, as in 5, 5 5 or 3-6, or type pass or help."),
    ("score", "Scores: You 0, Ama 0, Kofi 0, Esi 0."),
    ("hint", "  Your groups: [2] [1-4] [4-8] [11] [12 12]\n  A rival would play 2."),
    ("help", words.help),
  )

  reply = "{answer}\nYour lead. Play any set or run in reach.\n"
  output = output_for("{line}\n2 2\n")
  expect output.contains(reply)
  expect output.replace(reply, "") == output_for("2 2\n")
}

test "a leader is asked again after each refused or mistyped line" {
  input = "8\n3 3\npass\n1 2\n\n14\n5-5\nfive\nq\n"
  expect_transcript("mistyped.txt", "--deals 1 --seed 3", input)
}

test "a follower is told why a play doesn't answer" {
  output = output_for("1\n2 2\n7\n")
  expect output.contains("This round needs a lone card.\n")
  expect output.contains("That's no taller than 7.\n")
}

test "a follower is asked again after each refused play" {
  input = "1\n8\n5 5\n7 7\n8,8\n3 3\n5 5\n9-11\n7-5\n"
  expect_transcript("refused_answers.txt", "--deals 1 --seed 27", input)
}

test "commands and cards can be spelled in other ways" {
  input = " Help \nCOUNT\n7-4, 1,3 2\ncount\nscores\nQ\n"
  expect_transcript("other_spellings.txt", "--deals 1 --seed 3", input)
}

test "the count leaves out the player's hand and the pile" {
  expect output_for("1-7\ncount\n").contains("""
      Card:         1  2  3  4  5  6  7  8  9 10 11 12 13
      Rivals hold:  3  2  3  2  3  3  3  3  4  4  3  2  4
    """)
}

test "the hint shows a sure win once there is one, and following it wins" {
  input = "hint\n2\nhint\n7\nhint\n10 10\nhint\n7-9\nhint\n11\nhint\n1-5\n"
  expect_transcript("hint.txt", "--deals 1 --seed 209", input)
}

test "the hint may be to pass, and a deal may be lost before the player is asked anything" {
  expect_transcript("hint_to_pass.txt", "--deals 2 --seed 248", "3\n8\nhint\np\n")
}

test "the end of the input is the same as quitting" {
  expect output_for("1") == output_for("1\nq\n8\n")
}
