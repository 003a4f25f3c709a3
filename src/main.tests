// Runs the real main on a simulated machine, and tests the command line: its help, and what it
// refuses. The files in end_to_end/ use these helpers to test play, a topic to a file.
import server/scenarios { CommandResult, run_command }

with scenarios

pub fn run_game(options: Str, input: Str = "") -> CommandResult {
  var result = CommandResult {}
  scenarios.run(main, autostart: false, () => { result = run_command(options, input: input) })
  result
}

// Refused lines cost nothing, so these answer every question sooner or later.
pub const answers = "1\n2\n3\n4\n5\n6\n7\n8\n9\n10\n11\n12\n13\npass\n"

pub fn finish_match(options: Str) -> CommandResult { run_game(options, answers.repeat(200)) }

const transcripts = embed "../test/matches/"

// Expects a match to succeed, and to print just what's in this file of test/matches/.
pub fn expect_transcript(file: Str, options: Str, input: Str) {
  (_, output) = transcripts.first_where(((name, _)) => name == file) else panic("no such file")
  expect run_game(options, input) == CommandResult { stdout: output.utf8_lossy() }
}

fn expect_refusal(options: Str, naming: Str) {
  result = run_game(options)
  expect result.exit_code == 2 and result.stdout == "" and result.stderr.contains(naming)
}

test "both kinds of help name --rivals and each strength" {
  result = each(run_game("--help"), run_game("--seed 3", "help\n"))
  expect result.exit_code == 0 and result.stderr == ""
  expect result.stdout.contains(each("--rivals", "gentle", "steady", "sharp", "matched"))
}

test "--help explains carried scores" {
  phrase = each("--scores", "you, Ama, Kofi and Esi", "-9999 to 9999", "add up to zero")
  expect run_game("--help").stdout.contains(phrase)
}

test "a match with no deals is refused before play" {
  expect run_game("--deals 0")
    == CommandResult { exit_code: 2, stderr: "pestle: --deals: must be at least 1 (see --help)\n" }
}

test "rivals that aren't one strength, three strengths or matched are refused before play" {
  value = each(
    "",
    "Sharp",
    "hard",
    "gentle,",
    "gentle,sharp",
    "gentle,,sharp",
    "gentle,steady,sharp,",
    "gentle,steady,sharp,sharp",
    "matched,gentle,sharp",
    "matched,matched,matched",
  )

  expect_refusal("--seed 3 --rivals={value}", naming: "--rivals")
}

test "scores that can't be used are refused before play" {
  value = each("5,-2,-3", "10000,-5000,-5000,0", "4,-4,0,0,", "10,0,0,0", "")
  expect_refusal("--seed 3 --scores {value}", naming: "--scores")
}
