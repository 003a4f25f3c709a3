test "when the player wins, each matched rival moves up, stopping at sharp" {
  expect rematched([:gentle, :steady, :sharp], winner: 0) == [:steady, :sharp, :sharp]
}

test "a matched rival that wins moves down alone, stopping at gentle" {
  lineup: Lineup = [:sharp, :gentle, :steady]
  expect rematched(lineup, winner: 1) == [:steady, :gentle, :steady]
  expect rematched(lineup, winner: 2) == lineup
  expect rematched(lineup, winner: 3) == [:sharp, :gentle, :gentle]
}
