// Matches with each kind of `--rivals`, and with none.
import server/scenarios
import ../main { expect_transcript, finish_match }

with scenarios

test "with no choice of rivals, neither the heading nor the advice has one" {
  expect_transcript("unplayed.txt", "--seed 3", "")
}

test "one strength is for all three rivals" {
  expect_transcript("gentle.txt", "--deals 1 --seed 236 --rivals gentle", "1\n6\n3\n3-5\n")
  expect_transcript("sharp.txt", "--deals 1 --seed 273 --rivals sharp", "1\n5\n")
}

test "three strengths are for Ama, Kofi and Esi" {
  input = "7\n2-5\n10\n9 9\n12\n13 13 13\n10\nquit\n"
  expect_transcript("mixed.txt", "--deals 2 --seed 12 --rivals sharp,gentle,steady", input)
}

test "matched rivals follow the results of the deals" {
  input = "4-7\n8\n9\n10\n11\n1-5\n7 7\n1\n7\n1 1\n6-8\n2\n"
  expect_transcript("matched.txt", "--deals 3 --seed 105 --rivals matched", input)
}

test "naming the usual strength changes only the headings and the advice" {
  spelling = each("steady", "steady,steady,steady")

  expected = finish_match("--seed 3").stdout
    .replace("=====\n", "=====\nAma is steady, Kofi is steady and Esi is steady.\n")
    .replace("--seed 3.", "--seed 3 --rivals {spelling}.")
  expect finish_match("--seed 3 --rivals {spelling}").stdout == expected
}
