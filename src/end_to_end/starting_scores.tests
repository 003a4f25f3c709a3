// Matches that start from the scores that `--scores` gives.
import server/scenarios
import ../main { expect_transcript }

with scenarios

test "carried scores count toward the winner of the match" {
  options = "--deals 1 --seed 43 --scores 32,-9,-10,-13"
  expect_transcript("carried.txt", options, "score\n1 1\n5\n3\n")
}

test "carried scores count toward a tie" {
  options = "--deals 1 --seed 1390 --rivals sharp --scores +3,-14,+15,-4"
  expect_transcript("carried_tie.txt", options, "1 1\n6-9\n1-4\n6\n")
}

test "carried scores start a new match, and still count on quitting" {
  options = "--scores -7,20,-13,0 --rivals matched --seed 37 --deals 3"
  expect_transcript("carried_quit.txt", options, "7 7\n1-8\n10\n11\n12\nscore\nquit\n")
}

test "carried scores are shown even if they're all zero" {
  expect_transcript("carried_zeros.txt", "--seed 3 --scores 0,0,0,0", "")
}

test "a score may pass the limits during play" {
  input = "1-7\n8\n9\n10 10 10\n11\n"
  expect_transcript("carried_limits.txt", "--deals 1 --seed 66 --scores 9999,-9999,0,0", input)
}
