// Proves that the shared screen can't tell two gatherings apart by who ruled an idea out, or why,
// or by who gave way. Take any two whose prospects are the same: one may have a veto from Ann where
// the other has a fare that Ben can't pay, or too little money or time all round.
part of gathering

spec fn are_alike(a: Gathering, b: Gathering) -> Bool {
  identical(a.party, b.party)
    and look_alike(a.party, a.offers(), b.offers())
    and every seat in 0..a.seats.size {
      a.seats[seat].has_answered() == b.seats[seat].has_answered()
        and a.seats[seat].has_replied() == b.seats[seat].has_replied()
    }
}

// Their boards are the same, but perhaps for who does which job and who pays what. Anything that's
// added to a board is covered by this too.
pub proof fn boards_hide_who_and_why(a: Gathering, b: Gathering) {
  require are_alike(a, b)
  require a.board() returns _ and b.board() returns _
  claim without_parts(a.board()) == without_parts(b.board())

  same_second_round(a.party, a.offers(), b.offers())
  prove a.has_all_answers() == b.has_all_answers()
  prove a.has_all_replies() == b.has_all_replies()
  prove a.seats.map(it => it.has_answered()) == b.seats.map(it => it.has_answered())
  prove a.seats.map(it => it.has_replied()) == b.seats.map(it => it.has_replied())
  prove a.stage() returns _ and b.stage() returns _
  if a.stage() is :planned(_) | :stuck {
    prove b.stage() is :planned(_) | :stuck
    same_choice(a.party, a.offers(), b.offers())
    same_dates_and_ideas(a.party, a.offers(), b.offers())
    prove a.has_a_date() == b.has_a_date()
    prove (a.stage() is :stuck) == (b.stage() is :stuck)
    if a.board() is :decided(of_a) {
      prove b.board() is :decided(_)
      if b.board() is :decided(of_b) {
        prove of_a.option.idea == of_b.option.idea and of_a.option.date == of_b.option.date
        prove of_a.within_reach == of_b.within_reach
      }
    }
  }
}

fn without_parts(board: Board) -> Board {
  :decided(plan) = board else return board
  :decided(Announcement { ..plan, option: Option { ..plan.option, roster: [] }, shares: none })
}
