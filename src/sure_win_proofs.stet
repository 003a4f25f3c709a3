// Proves that a sure win, which is found from one player's view, wins the real deal. There are two
// ways to use one, and each has its own proof:
// - `a_sure_win_wins` is for a player who keeps to one series of plays, such as the one that a hint
//   showed. It may be any sure win, and not only the best.
// - `a_sharp_rival_wins` is for a player who keeps no plan, and starts the best sure win afresh in
//   each turn, as `rival.choose` claims that a sharp rival does. Its series may change partway, so
//   this proof also shows that there's always another, and that each is shorter than the last.
import ./cards { Play }
import ./counting { unseen }
import ./deal { Deal }
import ./rules { Move, Seat, Top }
import ./sure_win { is_best, is_sure_win, must_stand }

// Whether a seat that makes these plays in its turns wins within so many moves, whatever legal
// moves the others make.
spec fn wins_by(deal: Deal, seat: Seat, plays: [Play], moves: Int) -> Bool {
  decreases moves

  if deal.is_over() { return deal.turn == seat }
  if moves <= 0 { return false }
  if deal.turn != seat {
    return every move: Move {
      if deal.view().allows(move) { wins_by(deal.after(move), seat, plays, moves - 1) }
    }
  }

  plays.size > 0
    and deal.view().allows(:play(plays[0]))
    and wins_by(deal.after(:play(plays[0])), seat, plays[1..], moves - 1)
}

// However the hidden cards lie and whatever the others do, following a sure win wins the deal.
pub proof fn a_sure_win_wins(deal: Deal, plays: [Play], moves: Int) {
  require not deal.is_over() and is_sure_win(deal.view(), plays) and moves >= 4 * plays.size
  claim wins_by(deal, deal.turn, plays, moves)
  decreases plays.size

  if plays.size > 1 {
    spec played = deal.after(:play(plays[0]))
    a_certain_play_keeps_the_lead(deal, plays[0])
    if plays[0].height == deal.sky {
      a_sure_win_wins(played, plays[1..], moves - 1)
    } else {
      spec one = played.after(:pass)
      spec two = one.after(:pass)
      a_sure_win_wins(two.after(:pass), plays[1..], moves - 4)

      // Each of the three passes leads to a position that's already known to be won.
      prove wins_by(two, deal.turn, plays[1..], moves - 3)
      prove wins_by(one, deal.turn, plays[1..], moves - 2)
      prove wins_by(played, deal.turn, plays[1..], moves - 1)
    }
  }
}

// Whether a seat that starts its best sure win afresh in each turn always has one, and wins within
// so many moves, whatever legal moves the others make.
spec fn wins_afresh(deal: Deal, seat: Seat, moves: Int) -> Bool {
  decreases moves

  if deal.is_over() { return deal.turn == seat }
  if moves <= 0 { return false }
  if deal.turn != seat {
    return every move: Move {
      if deal.view().allows(move) { wins_afresh(deal.after(move), seat, moves - 1) }
    }
  }

  (any plays: List<Play> { is_sure_win(deal.view(), plays) }) and every plays: List<Play> {
    if is_best(deal.view(), plays) { wins_afresh(deal.after(:play(plays[0])), seat, moves - 1) }
  }
}

// A sharp rival keeps no plan between its turns, and yet it wins once it has any sure win.
pub proof fn a_sharp_rival_wins(deal: Deal, win: List<Play>, moves: Int) {
  require not deal.is_over() and is_sure_win(deal.view(), win) and moves >= 4 * win.size
  claim wins_afresh(deal, deal.turn, moves)
  decreases win.size

  prove every plays: List<Play> {
    if is_best(deal.view(), plays) {
      wins_afresh(deal.after(:play(plays[0])), deal.turn, moves - 1)
    }
  } by {
    prove plays.size <= win.size
    spec played = deal.after(:play(plays[0]))
    if plays.size == 1 {
      prove played.is_over() and played.turn == deal.turn
    } else {
      a_certain_play_keeps_the_lead(deal, plays[0])
      if plays[0].height == deal.sky {
        a_sharp_rival_wins(played, plays[1..], moves - 1)
      } else {
        spec one = played.after(:pass)
        spec two = one.after(:pass)
        a_sharp_rival_wins(two.after(:pass), plays[1..], moves - 4)
        prove wins_afresh(two, deal.turn, moves - 3)
        prove wins_afresh(one, deal.turn, moves - 2)
        prove wins_afresh(played, deal.turn, moves - 1)
      }
    }
  }
}

pub spec fn can_only_pass(deal: Deal) -> Bool {
  not deal.is_over() and every move: Move { deal.view().allows(move) == (move is :pass) }
}

// After a certain play, the real deal comes to just the position that the search went on from.
pub proof fn a_certain_play_keeps_the_lead(deal: Deal, play: Play) {
  require not deal.is_over() and deal.view().allows(:play(play)) and must_stand(deal.view(), play)
  require not deal.hands[deal.turn].is_exactly(play)

  spec played = deal.after(:play(play))
  spec one = played.after(:pass)
  spec two = one.after(:pass)
  spec three = two.after(:pass)
  claim if play.height == deal.sky {
    not played.is_over() and played.view() == deal.view().after_winning(play)
  }

  claim if play.height < deal.sky {
    can_only_pass(played) and can_only_pass(one) and can_only_pass(two)
  }

  claim if play.height < deal.sky {
    not three.is_over() and three.view() == deal.view().after_winning(play)
  }

  if play.height < deal.sky {
    nobody_can_answer(deal, play, played)
    nobody_can_answer(deal, play, one)
    nobody_can_answer(deal, play, two)
    is_as_foreseen(deal, play, three)
  } else {
    is_as_foreseen(deal, play, played)
  }
}

// Proving this apart makes the proof above much quicker.
proof fn is_as_foreseen(deal: Deal, play: Play, later: Deal) {
  require deal.hands[deal.turn].holds(play) and later.turn == deal.turn and later.top is none
  require later.hands[deal.turn] == deal.hands[deal.turn].without(play)
  require every seat: Seat { seat == deal.turn or later.hands[seat] == deal.hands[seat] }
  require later.pile == deal.pile.plus(play)
  require later.sky == if play.height == deal.sky { deal.sky + 1 } else { deal.sky }
  claim later.view() == deal.view().after_winning(play)
}

proof fn nobody_can_answer(deal: Deal, play: Play, later: Deal) {
  require must_stand(deal.view(), play) and not later.is_over()
  require later.top == Top { play, seat: deal.turn } and later.sky == deal.sky
  require later.hands[later.turn] == deal.hands[later.turn]
  claim can_only_pass(later)

  prove every answer: Play { not later.view().allows(:play(answer)) } by {
    if later.view().allows(:play(answer)) {
      // An answer would be among the unseen cards, and no larger than the hand that holds it.
      prove unseen(deal.view()).holds(answer)
      prove later.hands[later.turn].without(answer).size() >= 0
    }
  }
}
