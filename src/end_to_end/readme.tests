// README.md's example has to run as it's shown.
import server/scenarios
import ../main { run_game }

with scenarios

const readme: [u8] = embed "../../README.md"

test "README.md shows just what its example prints" {
  options = "--seed 1381 --deals 1"
  input = "1 1\n4 4\n5-7\n6-11\n"
  expect readme.contains("printf '{input.replace("\n", `\n`)}' | tmp/main {options}\n")

  deal = run_game(options, input).stdout.cut_text("for the rules.\n").1 else panic("no welcome")
  expect readme.utf8_lossy().replace("\n    ", "\n").contains("{deal}\n## ")
}
