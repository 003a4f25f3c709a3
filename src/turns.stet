// Plays one deal at the terminal, a turn at a time.
import io
import ./cards { Play }
import ./command
import ./counting
import ./deal { Deal, Outcome, every_move_nears_the_end }
import ./groups
import ./rival
import ./rules { Move, View, player, there_is_a_move }
import ./scores { Scores }
import ./strengths { Lineup }
import ./sure_win
import ./words

// The player typed quit, or the input ended.
pub type Quit {}

spec fn asked_to_quit() -> Bool {
  last command.parse returned :quit or last io.Reader.read_line returned none
}

// Whether the deal is as a turn just left it, or as it was dealt if there's been none.
spec fn is_as_left(deal: Deal, dealt: Deal) -> Bool {
  if play_turn called {
    last play_turn(left, _, _, _) returned _ and deal == left
  } else {
    deal == dealt
  }
}

pub fn play_deal(edit deal: Deal, lineup: Lineup, scores: Scores, edit input: io.Reader) {
  // A finished deal is never given up, so its points can't be lost.
  claim succeeds == deal.is_over()
  claim if fails Quit(_) { asked_to_quit() }

  // Nothing but its turns changes the deal.
  claim before play_turn(current, _, _, _) { is_as_left(current, old deal) }
  claim if succeeds { is_as_left(deal, old deal) }

  claim before play_turn(_, playing, _, _) { playing == lineup }

  while not deal.is_over() {
    decreases deal.moves_left()  // However it's played, the deal ends.

    spec start = deal
    before = deal.view()
    (move, outcome) = play_turn(edit deal, lineup, scores, edit input)
    proof every_move_nears_the_end(start, move)
    Console.print(words.report(before, move, outcome, deal))
  }
}

fn play_turn(
  edit deal: Deal,
  lineup: Lineup,
  scores: Scores,
  edit input: io.Reader,
) -> (Move, Outcome) {
  proved require not deal.is_over()

  // A turn is one legal move, or else changes nothing.
  claim if succeeds {
    (old deal).view().allows(result.0) and deal == (old deal).after(result.0)
  } else {
    deal == old deal
  }

  claim before rival.take_turn(_, strength) { strength == lineup[(old deal).turn - 1] }

  if deal.turn == player {
    player_turn(edit deal, scores, edit input)
  } else {
    rival.take_turn(edit deal, lineup[deal.turn - 1])
  }
}

spec fn typed_a_legal_move(view: View) -> Bool {
  any command.parse returned :move(typed) { view.allows(typed) }
}

// Asks until the player makes a legal move. A player who can only pass isn't asked.
fn player_turn(edit deal: Deal, scores: Scores, edit input: io.Reader) -> (Move, Outcome) {
  proved require not deal.is_over() and deal.turn == player

  // The move is the one that the player last typed, unless they have no legal play.
  claim before Deal.make(_, move) {
    if every play: Play { not (old deal).view().allows(:play(play)) } {
      move is :pass
    } else {
      last command.parse returned :move(typed) and move == typed
    }
  }

  claim before command.parse(text) {
    last io.Reader.read_line returned some(line) and text == line.utf8_lossy()
  }

  // No line is skipped, and a legal move is taken the first time that it's typed.
  claim before io.Reader.read_line {
    io.Reader.read_line.calls.size == command.parse.calls.size
      and not typed_a_legal_move((old deal).view())
  }

  // Only the move that's reported changes the deal, so hints and refused moves cost nothing.
  claim if succeeds {
    (old deal).view().allows(result.0) and deal == (old deal).after(result.0)
  } else {
    deal == old deal
  }

  // The hint is given the player's groups, their best sure win, and else a steady rival's move.
  // All three come from the view alone, so the scores can't change them.
  claim before words.hint(split, win, move) {
    split == groups.split((old deal).view().hand)
      and sure_win.is_best((old deal).view(), win)
      and move == rival.choose((old deal).view(), :steady)
  }

  claim if fails Quit(_) { asked_to_quit() }

  view = deal.view()
  if view.legal_plays().is_empty() {
    proof there_is_a_move(view)
    return (:pass, deal.make(:pass) catch _ { panic("a player who can't play may pass") })
  }

  Console.print("\n{words.position(view)}")
  loop {
    Console.print(words.prompt(view))
    line = input.read_line() else fail Quit {}
    typed = command.parse(line.utf8_lossy()) catch mistake {
      Console.print(mistake.message)
      continue
    }

    match typed {
      :move(move) => {
        outcome = deal.make(move) catch reason {
          Console.print(words.refusal(reason, view))
          continue
        }

        return (move, outcome)
      }
      :hint => Console.print(
        words.hint(groups.split(view.hand), sure_win.best(view), rival.choose(view, :steady))
      )
      :count => Console.print(words.count(counting.unseen(view)))
      :score => Console.print(words.standings(scores))
      :help => Console.print(words.help)
      :quit => fail Quit {}
    }
  }
}
