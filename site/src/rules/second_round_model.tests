// Checks what the second round asks, and what a yes or a no then brings, against a slow, plain
// search for the most loved celebration. The families are drawn at random.
import random
import ./answers { Answers, Concession, Offer, Proposal, Stance }
import ./helpers { idea, offers_of, party_with }
import ./party { Hours, Idea, Job, Money, Party, Task }
import ./results { announce }
import ./second_round { decide, requests }

// The numbers are small and close together, so that limits are often just met or just missed.
fn draw_family(seed: u32) -> (Party, List<Answers>) {
  var rng = random.new(u64(seed))
  var ideas = List<Idea>()
  for name in ["Tea", "Lunch", "Cabin"] {
    var tasks = List<Task>()
    for job in [Job.cake, Job.cooking, Job.toast] {
      hire: Money? = if rng.below(3) == 0 { none } else { Money(rng.below(30)) }
      if rng.below(3) > 0 {
        tasks.push(Task { job, hours: Hours(1 + rng.below(4)), hire })
      }
    }

    place = if name == "Cabin" { "Lake" } else { "Home" }
    ideas.push(idea(name, Money(80 + rng.below(120)), tasks: tasks, place: place))
  }

  party = Party { ..party_with(ideas), hourly_rate: 5 }
  (party, List.filled_by(4, _ => draw_answers(party, edit rng)))
}

// No date suits everybody. Ideas are often loved equally, and one sibling often has a fare that's
// just over their budget, since that's when a concession can be taken for nothing.
fn draw_pinched_family(seed: u32) -> (Party, List<Answers>) {
  var (party, answers) = draw_family(seed)
  var rng = random.new(u64(seed) + 1)
  edit pinched = answers[rng.below(4)]
  for date in party.dates {
    if pinched.on_date(date) == :yes { pinched.dates[date] = :maybe }
  }

  if rng.below(2) == 0 { pinched.trips["Lake"] = :fare(Money(pinched.budget + 2)) }
  for edit it in answers {
    for name in ["Lunch", "Cabin"] {
      if rng.below(8) > 0 { it.wishes[name] = it.wish("Tea") }
    }
  }

  (party, answers)
}

fn draw_answers(party: Party, edit rng: random.Rng) -> Answers {
  var answers = Answers { budget: Money(15 + rng.below(60)), hours: Hours(rng.below(4)) }
  for it in party.ideas { answers.wishes[it.name] = draw_stance(edit rng, 20) }
  for date in party.dates { answers.dates[date] = draw_stance(edit rng, 12) }
  for job in Job.all { answers.jobs[job] = draw_stance(edit rng, 3) }
  for proposal in Proposal.all { answers.votes[proposal] = rng.below(8) > 0 }
  for place in party.places() {
    answers.trips[place] = if rng.below(25) == 0 { :too_far } else { :fare(Money(rng.below(20))) }
  }

  answers
}

fn draw_stance(edit rng: random.Rng, odds_against_no: Int) -> Stance {
  if rng.below(odds_against_no) == 0 { :no } else if rng.below(3) == 0 { :maybe } else { :yes }
}

fn love_for(name: Str, offers: [Offer]) -> Int {
  offers.count(offer => offer.answers.wishes.get(name) == :yes)
}

// The hearts of the most loved idea that's possible in any way at all.
fn most_love_possible(party: Party, offers: [Offer]) -> Int? {
  has_date = party.dates.any(date => offers.all(offer => {
    stance = offer.answers.dates.get(date)
    stance == :yes or (stance == :maybe and offer.extra.dates.has(date))
  }))

  possible = party.ideas.filter(it => has_date and is_possible(it, offers))
  possible.map(it => love_for(it.name, offers)).max()
}

fn is_possible(plan: Idea, offers: [Offer]) -> Bool {
  var pot = 0
  for offer in offers {
    some(:fare(fare)) = offer.answers.trips.get(plan.place) else return false
    left = Int(offer.answers.budget) + offer.extra.money - fare
    if left < 0 or offer.answers.wishes.get(plan.name) == :no { return false }
    pot += left
  }

  // Each digit of the code, in base 5, is a task's worker. A 4 means that it's hired.
  for code in 0..Int(5).pow(plan.tasks.size) {
    var cost = Int(plan.cost), hours = [0; 4], is_allowed = true
    for i, task in plan.tasks {
      worker = code / Int(5).pow(i) % 5
      if worker == 4 {
        if task.hire is some(price) { cost += price } else { is_allowed = false }
        continue
      }

      hours[worker] += task.hours
      offer = offers[worker]
      if offer.answers.jobs.get(task.job) == :no { is_allowed = false }
      if hours[worker] > Int(offer.answers.hours) + offer.extra.hours { is_allowed = false }
    }

    if is_allowed and cost <= pot { return true }
  }

  false
}

fn love_decided(party: Party, offers: [Offer]) -> Int? {
  love_for((try decide(party, offers, :to_share)).option.idea.name, offers)
}

fn at_full_stretch(answers: Answers) -> Offer {
  money = Money(answers.budget * 15 / 100)
  Offer { answers, extra: Concession { money, hours: 2, dates: answers.dates.keys() } }
}

fn replying(answers: [Answers], given: [Concession]) -> List<Offer> {
  List.filled_by(4, seat => Offer { answers: answers[seat], extra: given[seat] })
}

fn dates_alone(given: [Concession]) -> List<Concession> {
  given.map(it => Concession { dates: it.dates })
}

// Each thing that's asked gets a yes three times in four.
fn draw_replies(asked: [Concession], seed: u32) -> List<Concession> {
  var rng = random.new(u64(seed))
  asked.map(it => Concession {
    money: if rng.below(4) > 0 { it.money } else { 0 },
    hours: if rng.below(4) > 0 { it.hours } else { 0 },
    dates: it.dates.filter(_ => rng.below(4) > 0),
  })
}

test "the plan is the most loved that's possible" (seed: u32) {
  (party, answers) = draw_family(seed)
  offers = offers_of(answers)
  expect love_decided(party, offers) == most_love_possible(party, offers)
}

test "a second round is held just when it would help, and a yes from all is enough" (seed: u32) {
  (party, answers) = draw_family(seed)
  at_first = most_love_possible(party, offers_of(answers))
  at_best = most_love_possible(party, answers.map(at_full_stretch))
  asked = requests(party, answers)
  expect (asked is none) == (at_best == at_first)

  given = asked else return
  expect love_decided(party, replying(answers, given)) == at_best
}

// Each sibling has made up their mind beforehand on money, on hours and on each date.
fn expect_no_yes_to_be_missed(party: Party, answers: [Answers], seed: u32) {
  asked = requests(party, answers) else return
  willing = draw_replies(answers.map(it => at_full_stretch(it).extra), seed)
  given = List.filled_by(4, seat => Concession {
    money: min(asked[seat].money, willing[seat].money),
    hours: min(asked[seat].hours, willing[seat].hours),
    dates: asked[seat].dates.filter(date => willing[seat].dates.has(date)),
  })

  expect love_decided(party, replying(answers, given))
    == most_love_possible(party, replying(answers, willing))
}

test "whoever says no, the plan is the most loved that the others would stretch to" (seed: u32) {
  (party, answers) = each(draw_family(seed), draw_pinched_family(seed))
  for minds in 0..8 {
    expect_no_yes_to_be_missed(party, answers, seed +% u32(minds))
  }
}

test "money or hours are asked for just when they'd bring more than the dates alone" (seed: u32) {
  (party, answers) = each(draw_family(seed), draw_pinched_family(seed))
  asked = requests(party, answers) else return
  with_all = most_love_possible(party, replying(answers, asked))
  with_dates = most_love_possible(party, replying(answers, dates_alone(asked)))
  expect asked.any(it => it.money > 0 or it.hours > 0) == (with_all != with_dates)
}

test "money and hours leave no trace unless they bring more than the dates alone" (seed: u32) {
  (party, answers) = each(draw_family(seed), draw_pinched_family(seed))
  given = draw_replies(requests(party, answers) else return, seed)
  (offers, unstretched) = (replying(answers, given), replying(answers, dates_alone(given)))
  at_best = most_love_possible(party, offers)
  expect love_decided(party, offers) == at_best
  if at_best == most_love_possible(party, unstretched) {
    expect decide(party, offers, :to_share) == decide(party, unstretched, :to_share)
  }
}

test "the ideas that are said to fit are those within the first money and hours" (seed: u32) {
  (party, answers) = each(draw_family(seed), draw_pinched_family(seed))
  asked = requests(party, answers) else List.filled(4, Concession {})
  offers = replying(answers, draw_replies(asked, seed))
  plan = decide(party, offers, :to_share) else return
  possible = party.ideas.filter(it => is_possible(it, offers_of(answers)))
  expect announce(party, plan, offers).within_reach == possible.map(it => it.name)
}

test "the random families include each kind of ending" {
  var second_rounds = 0, plans = 0
  for seed in 0..60 {
    (party, answers) = draw_family(u32(seed))
    if requests(party, answers) is not none { second_rounds += 1 }
    if decide(party, offers_of(answers), :to_share) is not none { plans += 1 }
  }

  expect 10 <= second_rounds <= 50
  expect 10 <= plans <= 50
}
