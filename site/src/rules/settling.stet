// Settles the real bills through the kitty, once there's a plan.
part of gathering

// All that the shared screen is told of settling up. No field can hold a fare, a limit, a kitty
// figure or a gap.
pub data Ledger { bills: List<Bill>, standing: Standing }

pub type Standing =
  | no_bills
  | needs_payer
  | sealing(have_sealed: List<Bool>, fell_short: Bool)
  // The shares are none if they have to stay in the envelopes.
  | paying(are_done: List<Bool>, shares: List<Int>?)

pub fn Standing.has_any_seal(self) -> Bool {
  match self {
    :no_bills | :needs_payer => false
    :sealing(have_sealed, _) => have_sealed.has(true)
    :paying(_, _) => true
  }
}

// What a sibling sees on their turn to settle up.
pub type KittyTurn = form(Form) | statement(Statement)

pub data Figures { fare: Money, limit: Size, put_in: Int }

pub data Form { figures: Figures, least_limit: Size, gap: Int? }

pub data Statement { share: Int, planned_share: Int, paid_in_bills: Int, put_in: Int, is_done: Bool }

pub fn Statement.paid(self) -> Int { @paid_in_bills + @put_in }

// What to put into the kitty. It's negative if that much is to be taken out.
pub fn Statement.move(self) -> Int { @share - @paid() }

pub fn Gathering.ledger(self) -> Ledger {
  kept = @kitty else return Ledger { bills: [], standing: :no_bills }
  Ledger { bills: kept.bills, standing: @standing(kept) }
}

// Returns false if there are too many, or they come to too much.
pub fn Gathering.set_bills(edit self, bills: List<Bill>) -> Bool {
  if not are_within_limits(bills) { return false }
  var changed = @kitty else Kitty(@seats.size)
  changed.set_bills(bills)
  @kitty = changed
  true
}

pub fn Gathering.open_kitty(self, seat: Int, lock: Str) -> KittyTurn? {
  kept = try @kitty
  if not @admits(seat, lock) or not is_open(kept.bills, @party) { return none }
  :planned(plan) = @stage() else return none
  account = kept.accounts[seat]
  if kept.sealed_means() is some(means) {
    return :statement(Statement {
      share: @shares_of(kept.bills, means, plan)[seat],
      planned_share: plan.shares[seat],
      paid_in_bills: paid_from(seat, kept.bills, @party),
      put_in: account.put_in,
      is_done: account.slip.is_done(),
    })
  }

  answers = @offers()[seat].answers
  fare = answers.fare(plan.option.idea.place)
  least_limit = Size(max(Int(answers.budget), plan.shares[seat] + fare))
  means = account.slip.means() else Means { fare, limit: least_limit }
  figures = Figures { fare: means.fare, limit: means.limit, put_in: account.put_in }
  :form(Form { figures, least_limit, gap: kept.gap })
}

// Files a sibling's figures. As with answers, they can be changed only until the last are in.
pub fn Gathering.seal_figures(edit self, seat: Int, lock: Str, figures: Figures) -> Bool {
  some(:form(form)) = @open_kitty(seat, lock) else return false
  if figures.limit < form.least_limit { return false }
  var changed = @kitty else panic("a turn has opened")
  changed.seal(seat, Means { fare: figures.fare, limit: figures.limit }, figures.put_in)
  @kitty = changed
  true
}

// Adds the move in a sibling's envelope to their kitty figure.
pub fn Gathering.mark_done(edit self, seat: Int, lock: Str) -> Bool {
  some(:statement(statement)) = @open_kitty(seat, lock) else return false
  if statement.is_done { return false }
  var changed = @kitty else panic("a turn has opened")
  changed.record_move(seat, statement.move())
  @kitty = changed
  true
}

// Takes the result back, and leaves everybody's figures for them to seal again.
pub fn Gathering.go_round_again(edit self) {
  if edit @kitty is some(kept) { kept.unseal() }
}

fn Gathering.standing(self, kept: Kitty) -> Standing {
  if kept.bills.is_empty() { return :no_bills }
  if not is_open(kept.bills, @party) { return :needs_payer }
  if kept.sealed_means() is some(means) and @stage() is :planned(plan) {
    shares = @shares_of(kept.bills, means, plan)
    are_done = kept.accounts.map(it => it.slip.is_done())
    return :paying(are_done, if may_show_final(shares, means, @offers()) { shares } else { none })
  }

  :sealing(kept.accounts.map(it => it.slip.is_sealed()), kept.gap is not none)
}

fn Gathering.shares_of(self, bills: [Bill], means: [Means], plan: Plan) -> List<Int> {
  final_shares(Size(total_of(bills)), means, plan.option, @offers(), @party.hourly_rate)
}

fn is_open(bills: [Bill], party: Party) -> Bool {
  not bills.is_empty() and bills.all(bill => bill.has_payer(party))
}
