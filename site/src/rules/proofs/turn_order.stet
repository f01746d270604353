// Proves that two turns in a row can be swapped without leaving any trace in a Gathering. Any
// order can be reached by such swaps, and every result is worked out from the Gathering alone.
part of gathering

// Who took a turn, with which word, and what they said in it.
pub data TakenTurn<T> { seat: Int, lock: Text, said: T }

pub fn words_commute(start: Gathering, a: (Int, Text), b: (Int, Text)) -> ProofOnly<Bool> {
  require a.0 != b.0
  claim result

  var a_first = copy start, b_first = copy start
  _ = a_first.choose_word(a.0, a.1)
  _ = a_first.choose_word(b.0, b.1)
  _ = b_first.choose_word(b.0, b.1)
  _ = b_first.choose_word(a.0, a.1)
  proof_only(identical(a_first, b_first))
}

pub fn answers_commute(
  start: Gathering,
  a: TakenTurn<Answers>,
  b: TakenTurn<Answers>,
) -> ProofOnly<Bool> {
  require a.seat != b.seat and 0 <= a.seat < start.seats.size and 0 <= b.seat < start.seats.size
  require not start.seats[a.seat].has_answered() and not start.seats[b.seat].has_answered()
  claim result

  var a_first = copy start, b_first = copy start
  _ = a_first.answer(a.seat, a.lock, a.said)
  _ = a_first.answer(b.seat, b.lock, b.said)
  _ = b_first.answer(b.seat, b.lock, b.said)
  _ = b_first.answer(a.seat, a.lock, a.said)
  proof_only(identical(a_first, b_first))
}

pub fn replies_commute(
  start: Gathering,
  a: TakenTurn<Concession>,
  b: TakenTurn<Concession>,
) -> ProofOnly<Bool> {
  require a.seat != b.seat and 0 <= a.seat < start.seats.size and 0 <= b.seat < start.seats.size
  require not start.seats[a.seat].has_replied() and not start.seats[b.seat].has_replied()
  claim result

  var a_first = copy start, b_first = copy start
  _ = a_first.reply(a.seat, a.lock, a.said)
  _ = a_first.reply(b.seat, b.lock, b.said)
  _ = b_first.reply(b.seat, b.lock, b.said)
  _ = b_first.reply(a.seat, a.lock, a.said)
  proof_only(identical(a_first, b_first))
}

pub fn figures_commute(
  start: Gathering,
  a: TakenTurn<Figures>,
  b: TakenTurn<Figures>,
) -> ProofOnly<Bool> {
  require a.seat != b.seat and 0 <= a.seat < start.seats.size and 0 <= b.seat < start.seats.size
  require start.kitty is some(kept)
    and not kept.accounts[a.seat].slip.is_sealed()
    and not kept.accounts[b.seat].slip.is_sealed()
  claim result

  var a_first = copy start, b_first = copy start
  _ = a_first.seal_figures(a.seat, a.lock, a.said)
  _ = a_first.seal_figures(b.seat, b.lock, b.said)
  _ = b_first.seal_figures(b.seat, b.lock, b.said)
  _ = b_first.seal_figures(a.seat, a.lock, a.said)
  proof_only(identical(a_first, b_first))
}
