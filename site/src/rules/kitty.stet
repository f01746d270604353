// Keeps the bills, and each sibling's private figures. A Gathering decides who may reach them.
import json { Json }
import ./bills { Bill, are_within_limits, total_of }
import ./final_shares { Means }
import ./second_round { money_step }

// How far a sibling has got with their turn.
pub type Slip =
  // They've sealed no figures since the plan was made.
  | blank
  | reopened(Means)
  | sealed(Means)
  // They've seen their final share, and made their move.
  | done(Means)

pub fn Slip.means(self) -> Means? {
  match self {
    :blank => none
    :reopened(means) | :sealed(means) | :done(means) => means
  }
}

pub fn Slip.is_sealed(self) -> Bool { self is :sealed(_) | :done(_) }

pub fn Slip.is_done(self) -> Bool { self is :done(_) }

fn Slip.unsealed(self) -> Slip { :reopened(@means() else return self) }

// `put_in` is their kitty figure, which is negative if they've taken money out.
pub data Account { put_in: Int = 0, slip: Slip = :blank }

// Accounts are filed by seat, and nothing records when they were sealed.
pub type Kitty {
  pub readonly bills: List<Bill>,
  pub readonly accounts: List<Account>,
  // How far the limits fell short in the last round, rounded up.
  pub readonly gap: Int?,
}
  claim are_within_limits(@bills)
  // A round whose limits fall short doesn't stay sealed.
  claim if (any it in @accounts { it.slip.is_sealed() }) {
    (any it in @accounts { not it.slip.is_sealed() }) or total_of(@bills) <= room_in(@accounts)
  }
  // Nobody is done without a result.
  claim if (any it in @accounts { it.slip.is_done() }) {
    every it in @accounts { it.slip.is_sealed() }
  }

pub Kitty is Json

pub fn Kitty.new(seats: Size) -> Kitty {
  Kitty { bills: [], accounts: List.filled(seats, Account {}), gap: none }
}

pub fn Kitty.is_all_sealed(self) -> Bool { @accounts.all(it => it.slip.is_sealed()) }

// By seat. It's none until everybody has sealed.
pub fn Kitty.sealed_means(self) -> List<Means>? {
  if not @is_all_sealed() { return none }
  @accounts.map(it => it.slip.means() else panic("everybody has sealed"))
}

pub fn Kitty.set_bills(edit self, bills: List<Bill>) {
  proved require are_within_limits(bills)

  if bills == @bills { return }
  @unseal()
  @bills = bills
  @gap = none
}

pub fn Kitty.unseal(edit self) { @accounts = unsealed(@accounts) }

// If this is the last seal, it ends the round in either a result or a gap.
pub fn Kitty.seal(edit self, seat: Int, means: Means, put_in: Int) {
  proved require 0 <= seat < @accounts.size and not @is_all_sealed()

  @accounts[seat] = Account { put_in, slip: :sealed(means) }
  if not @accounts.all(it => it.slip.is_sealed()) { return }
  short = total_of(@bills) - room_in(@accounts)
  @gap = if short > 0 { short.ceil_div(money_step) * money_step } else { none }
  if short > 0 { @accounts = unsealed(@accounts) }
}

pub fn Kitty.record_move(edit self, seat: Int, move: Int) {
  proved require 0 <= seat < @accounts.size and @is_all_sealed()

  :sealed(means) = @accounts[seat].slip else return
  @accounts[seat] = Account { put_in: @accounts[seat].put_in + move, slip: :done(means) }
}

// What's left once the plan is taken back. For each seat, `owners` has the earlier seat whose kitty
// figure it keeps, if there's one.
pub fn Kitty.without_plan(self, owners: [Int?]) -> Kitty {
  accounts = owners.map(owner => {
    if owner is some(earlier) { Account { put_in: @accounts[earlier].put_in } } else { Account {} }
  })

  Kitty { bills: copy @bills, accounts, gap: none }
}

fn unsealed(accounts: [Account]) -> List<Account> {
  accounts.map(it => Account { ..it, slip: it.slip.unsealed() })
}

fn room_in(accounts: [Account]) -> Int {
  accounts.sum(it => if it.slip.means() is some(means) { means.room() } else { 0 })
}
