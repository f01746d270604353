// Takes drawn families through drawn histories of bills, corrections, turns and moves, beside a
// plain version with a jar of real money. It's written from README.md, and takes only the plan from
// the code.
import random
import ./answers { Answers, Proposal }
import ./bills { Amount, Bill }
import ./gathering { Figures, Form, Gathering, KittyTurn, Standing, Statement }
import ./helpers { bill, easygoing, idea, lock_at, make_plan, party_with }
import ./party { Money, Party, Task }

data Sibling {
  name: Text,
  budget: Int,
  planned_share: Int,
  planned_fare: Int,
  hours: Int,
  fare: Int = 0,
  limit: Int = 0,
  put_in: Int = 0,
  is_sealed: Bool = false,
  is_done: Bool = false,
}

fn Sibling.least_limit(self) -> Int { max(@budget, @planned_share + @planned_fare) }

data Plain {
  siblings: List<Sibling>,
  agreed: List<Proposal>,
  bills: List<Bill> = [],
  gap: Int? = none,
}

fn Plain.total(self) -> Int { @bills.sum(it => Int(it.amount)) }

fn Plain.paid_by(self, name: Str) -> Int {
  @bills.filter(it => it.paid_by == :sibling(name)).sum(it => Int(it.amount))
}

fn Plain.has_result(self) -> Bool { @siblings.all(it => it.is_sealed) }

fn Plain.unseal(edit self) {
  for edit it in @siblings { it = Sibling { ..it, is_sealed: false, is_done: false } }
}

fn Plain.set_bills(edit self, bills: List<Bill>) {
  var is_correction = bills.size == @bills.size
  for at, it in bills {
    if @bills.get(at)?.amount != it.amount { is_correction = false }
  }

  @bills = bills
  if not is_correction {
    @gap = none
    @unseal()
  }

  // To be done is to have paid just one's share.
  if not @has_result() { return }
  for seat, share in @shares() {
    paid = @paid_by(@siblings[seat].name) + @siblings[seat].put_in
    if paid != share { @siblings[seat].is_done = false }
  }
}

fn Plain.start_afresh(edit self) {
  @unseal()
  @gap = none
  for edit it in @siblings {
    it = Sibling { ..it, fare: it.planned_fare, limit: it.least_limit() }
  }
}

// Raises a level, like water, first within the budgets and then past them.
fn Plain.shares(self) -> List<Int> {
  var shares = List.filled(@siblings.size, 0)
  for level in 1..=1000 {
    for seat, it in @siblings {
      travel = if @agreed.has(:count_travel) { it.fare } else { 0 }
      work = if @agreed.has(:count_work) { it.hours * 3 } else { 0 }
      is_below = shares[seat] + travel + work < level and shares[seat] + it.fare < it.budget
      if is_below and shares.sum() < @total() { shares[seat] += 1 }
    }
  }

  for _ in 1..=1000 {
    for seat, it in @siblings {
      if shares[seat] + it.fare < it.limit and shares.sum() < @total() { shares[seat] += 1 }
    }
  }

  shares
}

fn Plain.standing(self) -> Standing {
  if @bills.is_empty() { return :no_bills }
  if not @has_result() {
    return :sealing(@siblings.map(it => it.is_sealed), @gap is not none)
  }

  shares = @shares()
  var is_shown = @agreed.has(:show_shares) and not @agreed.has(:count_travel)
  for seat, it in @siblings {
    if shares[seat] + it.fare >= it.budget { is_shown = false }
  }

  :paying(@siblings.map(it => it.is_done), if is_shown { shares } else { none })
}

fn Plain.turn(self, seat: Int) -> KittyTurn? {
  it = @siblings[seat]
  if @bills.is_empty() { return none }
  if not @has_result() {
    figures = Figures { fare: Money(it.fare), limit: Size(it.limit), put_in: it.put_in }
    return :form(Form { figures, least_limit: Size(it.least_limit()), gap: @gap })
  }

  :statement(Statement {
    share: @shares()[seat],
    planned_share: it.planned_share,
    paid_in_bills: @paid_by(it.name),
    put_in: it.put_in,
    is_done: it.is_done,
  })
}

fn Plain.seal(edit self, seat: Int, figures: Figures) -> Bool {
  was = copy @siblings[seat]
  if @bills.is_empty() or @has_result() or figures.limit < was.least_limit() { return false }
  (fare, limit, put_in) = (Int(figures.fare), Int(figures.limit), figures.put_in)
  @siblings[seat] = Sibling { ..was, fare, limit, put_in, is_sealed: true }
  if not @has_result() { return true }
  short = @total() - @siblings.sum(it => max(0, it.limit - it.fare))
  @gap = if short > 0 { (short + 4) / 5 * 5 } else { none }
  if short > 0 { @unseal() }
  true
}

// Their budgets only just cover the plan, and sometimes need a second round to.
fn draw_family(edit rng: random.Rng) -> (Gathering, List<Answers>, Plain) {
  names = List.filled_by(3 + rng.below(4), seat => "Sibling {seat}")
  tasks = [Task { job: :cake, hours: 2 }, Task { job: :toast, hours: 5 }]
  ideas = [idea("Tea", Money(names.size * (25 + rng.below(15))), tasks: tasks)]
  party = Party { ..party_with(ideas), siblings: names, hourly_rate: 3 }
  agreed = Proposal.all.filter(_ => rng.below(2) == 0)
  answers = names.map(_ => {
    var it = easygoing(party, Money(40 + rng.below(12)))
    it.trips["Home"] = :fare(Money(rng.below(8)))
    for proposal in agreed { it.votes[proposal] = true }
    it
  })

  var family = Gathering(party)
  make_plan(edit family, answers)
  siblings = List.filled_by(names.size, seat => {
    some(:envelope(part)) = family.open(seat, lock_at(family, seat)) else panic("there's a plan")
    Sibling {
      name: names[seat],
      budget: answers[seat].budget,
      planned_share: part.share,
      planned_fare: part.fare,
      hours: part.hours,
    }
  })

  var plain = Plain { siblings, agreed }
  plain.start_afresh()
  (family, answers, plain)
}

fn draw_bills(party: Party, edit rng: random.Rng) -> List<Bill> {
  List.filled_by(rng.below(4), at => {
    payer = party.siblings.get(rng.below(party.siblings.size + 1)).map(name => Text(name))
    amount = Amount(1 + rng.below(party.siblings.size * 35))
    if payer is some(name) { bill("{at}", amount, payer: name) } else { bill("{at}", amount) }
  })
}

// One bill may get another description, another payer, or both.
fn draw_correction(bills: [Bill], party: Party, edit rng: random.Rng) -> List<Bill> {
  if bills.is_empty() { return [] }
  var changed: List<Bill> = bills
  edit it = changed[rng.below(bills.size)]
  if rng.below(2) == 0 { it.description += "!" }
  payer = party.siblings.get(rng.below(party.siblings.size + 1))
  it.paid_by = if payer is some(name) { :sibling(name) } else { :kitty }
  changed
}

test "all that's told matches a plain version, and the jar ends empty" (seed: u32) {
  var rng = random.new(u64(seed))
  drawn = draw_family(edit rng)
  var family = copy drawn.0, plain = copy drawn.2
  for _ in 0..150 {
    seat = rng.below(plain.siblings.size)
    (lock, was) = (lock_at(family, seat), copy plain.siblings[seat])
    match rng.below(66) {
      0..=2 => {
        changed = draw_bills(family.party, edit rng)
        expect family.set_bills(changed)
        plain.set_bills(changed)
      }
      3 => {
        family.go_round_again()
        plain.unseal()
      }
      4 => {
        if rng.below(2) == 0 {
          family.forget(seat)
          plain.siblings[seat].put_in = 0
        } else {
          family = family.reopened(family.party)
        }

        make_plan(edit family, drawn.1)
        plain.start_afresh()
      }
      5..=34 => {
        figures = Figures {
          fare: Money(rng.below([8, 8, 8, 90][rng.below(4)])),
          limit: Size(was.least_limit() - 1 + rng.below(25)),
          put_in: was.put_in + rng.below(3) - 1,
        }

        expect family.seal_figures(seat, lock, figures) == plain.seal(seat, figures)
      }
      60..=65 => {
        changed = draw_correction(plain.bills, family.party, edit rng)
        expect family.set_bills(changed)
        plain.set_bills(changed)
      }
      else => {
        if family.open_kitty(seat, lock) is some(:statement(it)) and not it.is_done {
          plain.siblings[seat] = Sibling { ..was, put_in: was.put_in + it.move(), is_done: true }
        }

        expect family.mark_done(seat, lock) == (plain.has_result() and not was.is_done)
      }
    }

    expect family.ledger().bills == plain.bills and family.ledger().standing == plain.standing()
    expect family.open_kitty(seat, lock) == plain.turn(seat)
    if plain.siblings.all(it => it.is_done) {
      spent = plain.bills.filter(it => it.paid_by is :kitty).sum(it => Int(it.amount))
      expect plain.siblings.sum(it => it.put_in) == spent
      expect plain.siblings.map(it => plain.paid_by(it.name) + it.put_in) == plain.shares()
    }
  }

  expect family.board() == drawn.0.board()
}
