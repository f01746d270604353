// Keeps the bills, and each sibling's private figures. A Gathering decides who may reach them.
import json { Json }
import ./bills {
  Bill, are_within_limits, have_same_amounts, is_correction, paid_by_seat, paid_from, total_of,
}
import ./gap { rounded_up }
import ./party { Party }
import ./sharing { Means }

// How far a sibling has got with their turn.
pub type Slip =
  // They've sealed no figures since the plan was made.
  | blank
  | reopened(Means)
  | sealed(Means)
  // They've seen their final share, and made their move.
  | done(Means)

pub fn Slip.means(self) -> Means? {
  match self {
    :blank => none
    :reopened(means) | :sealed(means) | :done(means) => means
  }
}

pub fn Slip.is_sealed(self) -> Bool { self is :sealed(_) | :done(_) }

pub fn Slip.is_done(self) -> Bool { self is :done(_) }

fn Slip.unsealed(self) -> Slip { :reopened(@means() else return self) }

fn Slip.not_done(self) -> Slip {
  if self is :done(means) { :sealed(means) } else { self }
}

// `put_in` is their kitty figure, which is negative if they've taken money out.
pub data Account { put_in: Int = 0, slip: Slip = :blank }

fn Account.room(self) -> Size {
  if @slip.means() is some(means) { means.room() } else { 0 }
}

// Accounts are filed by seat, and nothing records when they were sealed.
pub type Kitty {
  pub readonly bills: List<Bill>,
  pub readonly accounts: List<Account>,
  // How far the limits fell short in the last round, rounded up.
  pub readonly gap: Int?,
}
  claim are_within_limits(@bills)
  // A round whose limits fall short doesn't stay sealed.
  claim if (any it in @accounts { it.slip.is_sealed() }) {
    (any it in @accounts { not it.slip.is_sealed() })
      or total_of(@bills) <= @accounts.sum(it => it.room())
  }
  // Nobody is done without a result.
  claim if (any it in @accounts { it.slip.is_done() }) {
    every it in @accounts { it.slip.is_sealed() }
  }

pub Kitty is Json

pub fn Kitty.new(seats: Size) -> Kitty {
  Kitty { bills: [], accounts: List.filled(seats, Account {}), gap: none }
}

pub fn Kitty.is_all_sealed(self) -> Bool {
  not @accounts.is_empty() and @accounts.all(it => it.slip.is_sealed())
}

// By seat. It's none until everybody has sealed.
pub fn Kitty.sealed_means(self) -> List<Means>? {
  claim (result is not none) == @is_all_sealed()
  claim if result is some(means) {
    means.size == @accounts.size
      and (every seat, it in @accounts { it.slip.means() == means[seat] })
      and total_of(@bills) <= means.sum(it => it.room())
  }

  if not @is_all_sealed() { return none }
  @accounts.map(it => it.slip.means() else panic("everybody has sealed"))
}

pub fn Kitty.set_bills(edit self, bills: List<Bill>, party: Party) {
  proved require are_within_limits(bills)

  if bills == @bills { return }
  if is_correction(@bills, bills) {
    // Whoever gains or loses a bill has another move to make, even if they were done.
    @accounts = List.filled_by(@accounts.size, seat => {
      it = @accounts[seat]
      has_paid_the_same = paid_from(seat, bills, party) == paid_from(seat, @bills, party)
      Account { ..it, slip: if has_paid_the_same { it.slip } else { it.slip.not_done() } }
    })
  } else {
    @unseal()
    @gap = none
  }

  @bills = bills
}

pub fn Kitty.unseal(edit self) { @accounts = unsealed(@accounts) }

// If this is the last seal, it ends the round in either a result or a gap.
pub fn Kitty.seal(edit self, seat: Int, means: Means, put_in: Int) {
  proved require 0 <= seat < @accounts.size and not @is_all_sealed()
  claim files_figures(old self, self, seat, means, put_in)

  @accounts[seat] = Account { put_in, slip: :sealed(means) }
  if not @accounts.all(it => it.slip.is_sealed()) { return }
  short = total_of(@bills) - @accounts.sum(it => it.room())
  @gap = if short > 0 { rounded_up(short) } else { none }
  if short > 0 { @accounts = unsealed(@accounts) }
}

pub fn Kitty.record_move(edit self, seat: Int, move: Int) {
  proved require 0 <= seat < @accounts.size and @is_all_sealed()

  :sealed(means) = @accounts[seat].slip else return
  @accounts[seat] = Account { put_in: @accounts[seat].put_in + move, slip: :done(means) }
}

// What's left once the plan is taken back. For each seat, `owners` has the earlier seat whose kitty
// figure it keeps, if there's one.
pub fn Kitty.without_plan(self, owners: [Int?]) -> Kitty {
  accounts = owners.map(owner => {
    if owner is some(earlier) { Account { put_in: @accounts[earlier].put_in } } else { Account {} }
  })

  Kitty { bills: copy @bills, accounts, gap: none }
}

// One sibling's figures are filed, and nobody else's change. The last seal gives a result just when
// the limits cover the bills. Otherwise it gives the gap, rounded up to $5, and unseals everybody.
pub spec fn files_figures(was: Kitty, now: Kitty, seat: Int, filed: Means, put_in: Int) -> Bool {
  is_last = every other, it in was.accounts { other == seat or it.slip.is_sealed() }
  short = total_of(now.bills) - now.accounts.sum(it => {
    if it.slip.means() is some(means) { max(0, means.limit - means.fare) } else { 0 }
  })

  now.bills == was.bills
    and now.accounts[seat].put_in == put_in
    and now.accounts[seat].slip.means() == filed
    and (every other, it in now.accounts {
      other == seat
        or (it.put_in == was.accounts[other].put_in
          and it.slip.means() == was.accounts[other].slip.means())
    })
    and if is_last and short > 0 {
      now.gap is some(gap)
        and gap % 5 == 0
        and short <= gap < short + 5
        and every it in now.accounts { not it.slip.is_sealed() }
    } else {
      now.gap == (if is_last { none } else { was.gap }) and every other, it in now.accounts {
        it.slip.is_sealed() == (other == seat or was.accounts[other].slip.is_sealed())
      }
    }
}

// What one step may do. A seal stands only for the amounts that it was given for, and a step files
// at most one. A result's figures can't change while it stands, and a new gap uses up a whole
// round.
pub spec fn takes_fresh_seals(was: Kitty, now: Kitty) -> Bool {
  is_unsealed = every it in now.accounts { not it.slip.is_sealed() }
  was.accounts.size == now.accounts.size
    and (is_unsealed or have_same_amounts(was.bills, now.bills))
    and (every a in 0..now.accounts.size {
      every b in 0..now.accounts.size {
        if is_new_seal(was, now, a) and is_new_seal(was, now, b) {
          a == b and not was.is_all_sealed()
        }
      }
    })
    and (now.gap is none or now.gap == was.gap or (is_unsealed and is_one_seal_short(was)))
}

spec fn is_new_seal(was: Kitty, now: Kitty, seat: Int) -> Bool {
  (before, after) = (was.accounts[seat].slip, now.accounts[seat].slip)
  after.is_sealed() and not (before.is_sealed() and before.means() == after.means())
}

spec fn is_one_seal_short(kept: Kitty) -> Bool {
  any last in 0..kept.accounts.size {
    every seat, it in kept.accounts { it.slip.is_sealed() == (seat != last) }
  }
}

// Nobody is sealed or done, and everybody's figures are as they were.
pub spec fn is_unsealed_copy(was: Kitty, now: Kitty) -> Bool {
  was.accounts.size == now.accounts.size and every seat, it in now.accounts {
    not it.slip.is_sealed()
      and it.slip.means() == was.accounts[seat].slip.means()
      and it.put_in == was.accounts[seat].put_in
  }
}

// Every seal and figure is as it was, and so is any gap. Whoever was done still is, just if the
// bills that they paid come to the same.
pub spec fn is_corrected_copy(was: Kitty, now: Kitty, party: Party) -> Bool {
  now.gap == was.gap and was.accounts.size == now.accounts.size and every seat, it in now.accounts {
    earlier = was.accounts[seat]
    has_paid_the_same = paid_by_seat(seat, now.bills, party) == paid_by_seat(seat, was.bills, party)
    it.slip.is_sealed() == earlier.slip.is_sealed()
      and it.slip.means() == earlier.slip.means()
      and it.put_in == earlier.put_in
      and it.slip.is_done() == (earlier.slip.is_done() and has_paid_the_same)
  }
}

fn unsealed(accounts: [Account]) -> List<Account> {
  accounts.map(it => Account { ..it, slip: it.slip.unsealed() })
}
