// Settles the real bills through the kitty, once there's a plan.
part of gathering

// All that the shared screen is told of settling up. No field can hold a fare, a limit, a kitty
// figure or a gap.
pub data Ledger { bills: List<Bill>, standing: Standing }

pub type Standing =
  | no_bills
  | needs_payer
  | sealing(have_sealed: List<Bool>, fell_short: Bool)
  // The shares are none if they have to stay in the envelopes.
  | paying(are_done: List<Bool>, shares: List<Int>?)

pub fn Standing.has_any_seal(self) -> Bool {
  match self {
    :no_bills | :needs_payer => false
    :sealing(have_sealed, _) => have_sealed.has(true)
    :paying(_, _) => true
  }
}

// What a sibling sees on their turn to settle up.
pub type KittyTurn = form(Form) | statement(Statement)

pub data Figures { fare: Money, limit: Size, put_in: Int }

pub data Form { figures: Figures, least_limit: Size, gap: Int? }

pub data Statement {
  share: Int,
  planned_share: Int,
  paid_in_bills: Int,
  put_in: Int,
  is_done: Bool,
}

pub fn Statement.paid(self) -> Int { @paid_in_bills + @put_in }

// What to put into the kitty. It's negative if that much is to be taken out.
pub fn Statement.move(self) -> Int { @share - @paid() }

pub fn Gathering.ledger(self) -> Ledger {
  claim if @kitty is some(kept) { result.bills == kept.bills }

  // Until there's a result, it tells only who has sealed, and whether the last round fell short.
  claim if result.standing is :sealing(have_sealed, fell_short) {
    @kitty is some(kept)
      and have_sealed == kept.accounts.map(it => it.slip.is_sealed())
      and fell_short == (kept.gap is not none)
  }

  claim (result.standing is :paying(_, _)) == @has_result()
  claim if result.standing is :paying(are_done, shown) {
    @kitty is some(kept)
      and kept.sealed_means() is some(means)
      and @stage() is :planned(plan)
      and are_done == kept.accounts.map(it => it.slip.is_done())
      and (if shown is some(shares) { shares == @shares_of(kept.bills, means, plan) })
      and (shown is not none)
        == are_safe_to_show(@shares_of(kept.bills, means, plan), means, @offers())
  }

  Ledger { bills: @kitty?.bills else [], standing: @standing() }
}

// Returns false if there are too many, or they come to too much.
pub fn Gathering.set_bills(edit self, bills: List<Bill>) -> Bool {
  claim result == are_within_limits(bills) and have_same_answers(self, old self)
  claim if result {
    @kitty is some(now) and now.bills == bills
  } else {
    identical(@kitty, old @kitty)
  }

  claim if result and old @kitty is some(was) and @kitty is some(now) {
    if have_same_amounts(was.bills, bills) {
      is_corrected_copy(was, now, @party) and (bills != was.bills or identical(now, was))
    } else {
      is_unsealed_copy(was, now) and now.gap is none
    }
  }

  if not are_within_limits(bills) { return false }
  var changed = @kitty else Kitty(@seats.size)
  changed.set_bills(bills, @party)
  @kitty = changed
  true
}

pub fn Gathering.open_kitty(self, seat: Int, lock: Str) -> KittyTurn? {
  // It opens just to its owner's word, when there's a plan and a bill, and every bill has a payer.
  claim (result is not none) == (@seats.get(seat)?.lock() == lock and @is_settling())
  claim if result is not none { (result is some(:statement(_))) == @has_result() }

  // A form has its owner's figures, which start from their own part of the plan.
  claim if result is some(:form(form)) {
    @kitty is some(kept) and @stage() is :planned(plan) and {
      (offer, account) = (@offers()[seat], kept.accounts[seat])
      planned_fare = fare_to(plan.option, offer)
      form.least_limit == max(offer.answers.budget, plan.shares[seat] + planned_fare)
        and form.gap == kept.gap
        and form.figures.put_in == account.put_in
        and if account.slip.means() is some(means) {
          form.figures.fare == means.fare and form.figures.limit == means.limit
        } else {
          form.figures.fare == planned_fare and form.figures.limit == form.least_limit
        }
    }
  }

  claim if result is some(:statement(it)) {
    @kitty is some(kept)
      and kept.sealed_means() is some(means)
      and @stage() is :planned(plan)
      and it.share == @shares_of(kept.bills, means, plan)[seat]
      and it.planned_share == plan.shares[seat]
      and it.paid_in_bills == paid_by_seat(seat, kept.bills, @party)
      and it.put_in == kept.accounts[seat].put_in
      and it.is_done == kept.accounts[seat].slip.is_done()
  }

  kept = try @kitty
  if not @admits(seat, lock) or not is_open(kept.bills, @party) { return none }
  :planned(plan) = @stage() else return none
  account = kept.accounts[seat]
  if kept.sealed_means() is some(means) {
    return :statement(Statement {
      share: @shares_of(kept.bills, means, plan)[seat],
      planned_share: plan.shares[seat],
      paid_in_bills: paid_from(seat, kept.bills, @party),
      put_in: account.put_in,
      is_done: account.slip.is_done(),
    })
  }

  answers = @offers()[seat].answers
  fare = answers.fare(plan.option.idea.place)
  least_limit = Size(max(Int(answers.budget), plan.shares[seat] + fare))
  means = account.slip.means() else Means { fare, limit: least_limit }
  figures = Figures { fare: means.fare, limit: means.limit, put_in: account.put_in }
  :form(Form { figures, least_limit, gap: kept.gap })
}

// Files a sibling's figures. As with answers, they can be changed only until the last are in.
pub fn Gathering.seal_figures(edit self, seat: Int, lock: Str, figures: Figures) -> Bool {
  claim result
    == (old @open_kitty(seat, lock) is some(:form(form)) and figures.limit >= form.least_limit)
  claim have_same_answers(self, old self) and (result or identical(@kitty, old @kitty))
  claim if result {
    filed = Means { fare: figures.fare, limit: figures.limit }
    old @kitty is some(was)
      and @kitty is some(now)
      and files_figures(was, now, seat, filed, figures.put_in)
  }

  some(:form(form)) = @open_kitty(seat, lock) else return false
  if figures.limit < form.least_limit { return false }
  var changed = @kitty else panic("a turn has opened")
  changed.seal(seat, Means { fare: figures.fare, limit: figures.limit }, figures.put_in)
  @kitty = changed
  true
}

// Adds the move in a sibling's envelope to their kitty figure.
pub fn Gathering.mark_done(edit self, seat: Int, lock: Str) -> Bool {
  claim result == (old @open_kitty(seat, lock) is some(:statement(it)) and not it.is_done)
  claim have_same_answers(self, old self) and (result or identical(@kitty, old @kitty))
  claim if result and old @open_kitty(seat, lock) is some(:statement(it)) {
    old @kitty is some(was)
      and @kitty is some(now)
      and now.bills == was.bills
      and now.accounts[seat].slip.is_done()
      and it.paid_in_bills + now.accounts[seat].put_in == it.share
      and every other, account in now.accounts { other == seat or account == was.accounts[other] }
  }

  some(:statement(statement)) = @open_kitty(seat, lock) else return false
  if statement.is_done { return false }
  var changed = @kitty else panic("a turn has opened")
  changed.record_move(seat, statement.move())
  @kitty = changed
  true
}

// Takes the result back, and leaves everybody's figures for them to seal again.
pub fn Gathering.go_round_again(edit self) {
  claim have_same_answers(self, old self)
  claim if old @kitty is some(was) {
    @kitty is some(now)
      and now.bills == was.bills
      and now.gap == was.gap
      and is_unsealed_copy(was, now)
  }

  if edit @kitty is some(kept) { kept.unseal() }
}

fn Gathering.standing(self) -> Standing {
  kept = @kitty else return :no_bills
  if kept.bills.is_empty() { return :no_bills }
  if not is_open(kept.bills, @party) { return :needs_payer }
  if kept.sealed_means() is some(means) and @stage() is :planned(plan) {
    shares = @shares_of(kept.bills, means, plan)
    are_done = kept.accounts.map(it => it.slip.is_done())
    return :paying(are_done, if may_show(shares, means, @offers()) { shares } else { none })
  }

  :sealing(kept.accounts.map(it => it.slip.is_sealed()), kept.gap is not none)
}

fn Gathering.shares_of(self, bills: [Bill], means: [Means], plan: Plan) -> List<Int> {
  proved require means.size == @offers().size and total_of(bills) <= means.sum(it => it.room())
  proved require every seat, offer in @offers() { means[seat].limit >= offer.answers.budget }
  claim covers_within_limits(result, total_of(bills), means)
  claim are_fair(result, means, plan.option, @offers(), @party.hourly_rate)

  share_out(Size(total_of(bills)), means, plan.option, @offers(), @party.hourly_rate)
}

fn is_open(bills: [Bill], party: Party) -> Bool {
  not bills.is_empty() and bills.all(bill => bill.has_payer(party))
}

spec fn Gathering.is_settling(self) -> Bool {
  @stage() is :planned(_)
    and @kitty is some(kept)
    and kept.bills.size > 0
    and every bill in kept.bills { bill.has_payer(@party) }
}

spec fn Gathering.has_result(self) -> Bool {
  @is_settling()
    and @seats.size > 0
    and @kitty is some(kept)
    and every it in kept.accounts { it.slip.is_sealed() }
}

// These are all that a plan is worked out from.
spec fn have_same_answers(a: Gathering, b: Gathering) -> Bool {
  identical(a.party, b.party) and identical(a.seats, b.seats) and a.tie_break == b.tie_break
}
