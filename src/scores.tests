import ./helpers { deal_of, play }

test "the player who goes out collects a point for each card left, deal after deal" {
  var deal = deal_of([4, 4], [1, 2, 3], [9]), scores = Scores()
  _ = deal.make(:play(play([4, 4])))
  scores.settle(deal)
  expect scores.points == [50, -3, -1, -46]
  scores.settle(deal)
  expect scores.points == [100, -6, -2, -92]
  expect scores.leaders() == [0]
}

test "a tie has several leaders" { expect Scores { points: [-1, 3, -5, 3] }.leaders() == [1, 3] }

test "a value of --scores is read in the order of the seats, and keeps its spelling" {
  (text, points) = each(
    ("12,-3,-4,-5", [12, -3, -4, -5]),
    ("+3,-14,+15,-4", [3, -14, 15, -4]),
    ("-9999,9999,+9999,-9999", [-9999, 9999, 9999, -9999]),
    ("+0,-0,007,-00007", [0, 0, 7, -7]),
  )

  option = ScoresOption.read(text) else panic("the value was refused")
  expect option.scores.points == points and "{option}" == text
}

// None of these is refused just for its sum.
test "a value of --scores is four whole numbers in range, with only commas between them" {
  text = each(
    "",
    "0",
    "5,-2,-3",
    "4,-4,0,0,0",
    "4,-4,0,0,",
    ",4,-4,0,0",
    "4,-4,,0",
    "4,-4,+,-",
    "4, -4,0,0",
    "4,-4,0,0 ",
    "4 -4 0 0",
    "--4,-4,0,0",
    "4,+-4,0,0",
    "4.0,-4,0,0",
    "1_0,-10,0,0",
    "0x4,-4,0,0",
    "10000,-5000,-5000,0",
    "0,5000,5000,-10000",
    "{Int.max_value()},{Int.max_value()},1,1",
    "18446744073709551616,0,0,0",
  )

  expect ScoresOption.read(text) is none
}

test "a value of --scores with points that nobody paid or won is refused" {
  expect ScoresOption.read(each("10,0,0,0", "12,-3,-4,-6", "1,1,1,1", "9999,9999,9999,9999"))
    is none
}
