// Proves that the shared screen can't tell two gatherings apart by who ruled an idea out, or why,
// or by who gave way. Take any two whose prospects and costs are the same: one may have a veto from
// Ann where the other has a fare that Ben can't pay, or too little money or time all round.
part of gathering

spec fn are_alike(a: Gathering, b: Gathering) -> Bool {
  identical(a.party, b.party)
    and a.tie_break == b.tie_break
    and have_same_prospects_in_each_round(a.party, a.offers(), b.offers())
    and have_same_costs_in_each_round(a.party, a.offers(), b.offers())
    and every seat in 0..a.seats.size {
      a.seats[seat].has_word() == b.seats[seat].has_word()
        and a.seats[seat].has_answered() == b.seats[seat].has_answered()
        and a.seats[seat].has_replied() == b.seats[seat].has_replied()
    }
}

// Their boards are the same, but perhaps for who does which job and who pays what. Anything that's
// added to a board is covered by this too.
pub proof fn boards_hide_who_and_why(a: Gathering, b: Gathering) {
  require are_alike(a, b)
  require a.board() returns _ and b.board() returns _
  claim without_parts(a.board()) == without_parts(b.board())

  same_second_round(a.party, a.offers(), b.offers())
  prove a.has_all_words() == b.has_all_words()
  prove a.has_all_answers() == b.has_all_answers()
  prove a.has_all_replies() == b.has_all_replies()
  prove a.seats.map(it => it.has_word()) == b.seats.map(it => it.has_word())
  prove a.seats.map(it => it.has_answered()) == b.seats.map(it => it.has_answered())
  prove a.seats.map(it => it.has_replied()) == b.seats.map(it => it.has_replied())
  prove a.stage() returns _ and b.stage() returns _
  if a.stage() is :planned(_) | :stuck {
    prove b.stage() is :planned(_) | :stuck
    same_choice(a.party, a.offers(), b.offers(), a.tie_break)
    same_dates_and_ideas(a.party, a.offers(), b.offers())
    prove a.has_a_date() == b.has_a_date()
    prove (a.stage() is :stuck) == (b.stage() is :stuck)
    if a.board() is :decided(of_a) {
      prove b.board() is :decided(_)
      if b.board() is :decided(of_b) {
        prove of_a.option.idea == of_b.option.idea and of_a.option.date == of_b.option.date
        prove of_a.within_reach == of_b.within_reach
      }
    }
  }
}

fn without_parts(board: Board) -> Board {
  :decided(plan) = board else return board
  :decided(Announcement { ..plan, option: Option { ..plan.option, roster: [] }, shares: none })
}

// Who does which job depends on nothing more than the hours and those jobs that each one offered,
// unless it takes conceded hours. Then it also depends on those, and on the money for hired help.
pub proof fn rosters_hide_who_and_why(
  a: Gathering,
  b: Gathering,
  of_a: Announcement,
  of_b: Announcement,
) {
  require are_alike(a, b) and a.board() returns _ and b.board() returns _
  require a.board() == :decided(of_a) and b.board() == :decided(of_b)
  require offer_the_same_work(a.offers(), b.offers(), of_a.option.idea.tasks)
  require (keeps_first_hours(of_a.option.roster, a.offers())
      and keeps_first_hours(of_b.option.roster, b.offers()))
    or have_same_means(a.offers(), b.offers(), of_a.option)
  claim of_a.option == of_b.option

  boards_hide_who_and_why(a, b)
  same_roster(of_a.option, a.offers(), of_b.option, b.offers())
}

// Shown shares tell nothing of a budget, but that it's more than was spent. Any other budgets of
// which that's true would show the very same shares.
pub proof fn shares_hide_budgets(
  a: Gathering,
  b: Gathering,
  of_a: Announcement,
  of_b: Announcement,
) {
  require identical(a.party, b.party) and a.board() returns _ and b.board() returns _
  require a.board() == :decided(of_a) and b.board() == :decided(of_b) and of_a.option == of_b.option
  require earn_the_same_credit(a.offers(), b.offers(), of_a.option, a.party.hourly_rate)
  require of_a.shares is some(shown)
    and are_safe_to_show(shown, planned_means(of_a.option, b.offers()), b.offers())

  claim of_b.shares == of_a.shares

  if a.stage() is :planned(made_a) and b.stage() is :planned(made_b) {
    only_fair_shares(
      made_a.shares.sum(),
      made_a.option,
      a.party.hourly_rate,
      made_a.shares,
      planned_means(made_a.option, a.offers()),
      a.offers(),
      made_b.shares,
      planned_means(made_b.option, b.offers()),
      b.offers(),
    )
  }
}

spec fn earn_the_same_credit(a: [Offer], b: [Offer], option: Option, hourly_rate: Money) -> Bool {
  a.size == b.size and every seat in 0..a.size {
    whole_credit(planned_means(option, a), option, a, seat, hourly_rate)
      == whole_credit(planned_means(option, b), option, b, seat, hourly_rate)
  }
}

// Shown shares tell nothing of a fare, but that it's within its owner's limit. Any other fares of
// which that's true would show the very same shares. This doesn't go by `are_safe_to_show`, so
// that it can't share a mistake with the rule.
pub proof fn shares_hide_fares(a: Gathering, b: Gathering, of_a: Announcement, of_b: Announcement) {
  require identical(a.party, b.party) and a.board() returns _ and b.board() returns _
  require a.board() == :decided(of_a) and b.board() == :decided(of_b) and of_a.option == of_b.option
  require every seat, offer in a.offers() { vote_alike(offer.answers, b.offers()[seat].answers) }
  require of_a.shares is some(shown) and every seat, offer in b.offers() {
    shown[seat] + fare_to(of_a.option, offer) < offer.answers.budget
  }

  claim of_b.shares == of_a.shares

  // Shares are shown only if travel doesn't count, so no fare earns either family any credit.
  prove not all_agree(a.offers(), :count_travel) and not all_agree(b.offers(), :count_travel)
  prove all_agree(a.offers(), :count_work) == all_agree(b.offers(), :count_work)

  shares_hide_budgets(a, b, of_a, of_b)
}

// So if all that bears on the chosen celebration was answered alike, the boards are the very same.
pub proof fn whole_boards_match(a: Gathering, b: Gathering, of_a: Announcement) {
  require are_alike(a, b) and a.board() returns _ and b.board() returns _
  require a.board() == :decided(of_a)
  require offer_the_same_work(a.offers(), b.offers(), of_a.option.idea.tasks)
  require have_same_means(a.offers(), b.offers(), of_a.option)
  require every seat, offer in a.offers() { vote_alike(offer.answers, b.offers()[seat].answers) }
  claim b.board() == a.board()

  boards_hide_who_and_why(a, b)
  prove b.board() is :decided(_)
  if b.board() is :decided(of_b) {
    rosters_hide_who_and_why(a, b, of_a, of_b)
    prove earn_the_same_credit(a.offers(), b.offers(), of_a.option, a.party.hourly_rate)
    if of_a.shares is not none { shares_hide_budgets(a, b, of_a, of_b) }
    if of_b.shares is not none { shares_hide_budgets(b, a, of_b, of_a) }
    prove of_a.shares == of_b.shares
  }
}

spec fn vote_alike(a: Answers, b: Answers) -> Bool {
  a.votes.get(:count_travel) == b.votes.get(:count_travel)
    and a.votes.get(:count_work) == b.votes.get(:count_work)
    and a.votes.get(:show_shares) == b.votes.get(:show_shares)
}

// Shown final shares tell nothing of a fare, a budget, a limit or a kitty figure, but that each
// share and fare are below their budget. Any others of which that's true would show the very same.
pub proof fn final_shares_hide_figures(a: Gathering, b: Gathering, shown: [Int]) {
  require identical(a.party, b.party) and a.ledger() returns _ and b.ledger() returns _
  require a.stage() is :planned(of_a) and b.stage() is :planned(of_b) and of_a.option == of_b.option
  require every seat, offer in a.offers() { vote_alike(offer.answers, b.offers()[seat].answers) }
  require a.ledger().bills == b.ledger().bills and b.ledger().standing is :paying(_, _)
  require a.ledger().standing is :paying(_, some(shares)) and shares == shown
  require shown.size == b.seats.size
    and b.kitty?.sealed_means() is some(means)
    and every seat, offer in b.offers() { shown[seat] + means[seat].fare < offer.answers.budget }

  claim b.ledger().standing is :paying(_, some(shares)) and shares == shown

  if a.stage() is :planned(made_a)
      and b.stage() is :planned(made_b)
      and a.kitty is some(kept)
      and kept.sealed_means() is some(a_means)
      and b.kitty?.sealed_means() is some(b_means) {
    prove not all_agree(a.offers(), :count_travel) and not all_agree(b.offers(), :count_travel)
    prove all_agree(a.offers(), :count_work) == all_agree(b.offers(), :count_work)
    only_fair_shares(
      total_of(kept.bills),
      made_a.option,
      a.party.hourly_rate,
      a.shares_of(kept.bills, a_means, made_a),
      a_means,
      a.offers(),
      b.shares_of(kept.bills, b_means, made_b),
      b_means,
      b.offers(),
    )
  }
}
