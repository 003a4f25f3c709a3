// The seed, and the options that are printed for playing the same cards again.
import server/scenarios { CommandResult }
import ../main { expect_transcript, finish_match, run_game }

with scenarios

fn replay_options(ended: CommandResult) -> Text {
  advice = ended.stdout.cut_text("again, use ").1 else panic("no advice was printed")
  advice.trim_suffix(".\n")
}

fn expect_replay(options: Str) {
  first = finish_match(options)
  expect first.stdout.contains(" the match")
  expect finish_match(replay_options(first)) == first
}

test "matches with no seed differ" {
  first = finish_match("--deals 2")
  expect finish_match("--deals 2") != first
}

test "a seed may be negative" {
  expect_transcript("negative_seed.txt", "--deals 1 --seed -3", "1\n4\n")
}

test "however a match was started, the options that it prints replay it" {
  deals = each("", "--deals 1", "--deals 2", "--deals 6")
  seed = each("", "--seed 0", "--seed {Int.min_value()}", "--seed {Int.max_value()}")
  expect_replay("{deals} {seed}")
}

test "the printed options replay a match with chosen rivals and carried scores" {
  expect_replay("--deals 2 --rivals matched --scores=-09999,+9999,-0,0")
}

test "the replay of a long match has its last deal" {
  first = finish_match("--seed 3 --deals 5")
  expect finish_match(replay_options(first)).stdout.contains("Deal 5 of 5")
}

test "a match with no seed can be dealt again after leaving it" {
  input = each("quit\n", "")

  first = run_game("", input)
  expect run_game(replay_options(first), input) == first
}
