// Takes drawn families through both rounds, and compares all that they're told with a plain
// version, which is written from README.md and calls none of the planner's functions.
import random
import time { Date }
import ./answers { Answers, Concession, Offer, Proposal, Stance }
import ./gathering { Board, Gathering }
import ./helpers { idea, june, offers_of, party_with }
import ./options { Option }
import ./party { Hours, Idea, Job, Money, Party, Task }
import ./results { Announcement, Envelope }
import ./roster { Duty, Worker }
import ./sharing { Credit }

// Prices, hours and distances from the anniversary come from short lists, so ties are common.
fn draw_party(edit rng: random.Rng) -> Party {
  siblings = List.filled_by(3 + rng.below(4), seat => "Sibling {seat}")
  var ideas = List<Idea>()
  for name in ["Tea", "Lunch", "Cabin"] {
    var tasks = List<Task>()
    for job in [Job.cake, Job.cooking, Job.toast] {
      hire = [none, some(Money(0)), some(Money(7)), some(Money(7)), some(Money(20))][rng.below(5)]
      if rng.below(3) > 0 { tasks.push(Task { job, hours: Hours(rng.below(5)), hire }) }
    }

    cost = Money(siblings.size * [15, 30, 30, 38][rng.below(4)] + 1)
    ideas.push(idea(name, cost, tasks: tasks, place: ["Home", "Lake"][rng.below(2)]))
  }

  var dates = [5, 12, 16].map(june)
  rng.shuffle(edit dates)
  Party { ..party_with(ideas), siblings, dates, hourly_rate: Money([0, 3, 5, 20][rng.below(4)]) }
}

// Now and then a question is left out, which counts as a no.
fn draw_answers(party: Party, most_hours: Int, edit rng: random.Rng) -> Answers {
  var answers = Answers {
    budget: Money(20 + rng.below(50)),
    hours: Hours(rng.below(most_hours + 1)),
  }

  for it in party.ideas {
    answers.wishes[it.name] = draw_stance(edit rng, 40) else continue
  }

  for date in party.dates {
    answers.dates[date] = draw_stance(edit rng, 20) else continue
  }

  for job in Job.all { answers.jobs[job] = draw_stance(edit rng, 4) else continue }
  for proposal in Proposal.all {
    if rng.below(30) > 0 { answers.votes[proposal] = rng.below(15) > 0 }
  }

  for place in ["Home", "Lake"] {
    fare = if rng.below(20) == 0 { answers.budget + rng.below(4) } else { rng.below(16) }
    if rng.below(80) > 0 {
      answers.trips[place] = if rng.below(80) == 0 { :too_far } else { :fare(Money(fare)) }
    }
  }

  answers
}

fn draw_stance(edit rng: random.Rng, odds_against_no: Int) -> Stance? {
  if rng.below(odds_against_no) > 0 {
    return if rng.below(4) == 0 { :maybe } else { :yes }
  }

  if rng.below(2) == 0 { :no } else { none }
}

fn draw_family(seed: u32) -> (Party, List<Answers>) {
  var rng = random.new(u64(seed))
  party = draw_party(edit rng)
  most_hours = [2, 7][rng.below(2)]
  (party, party.siblings.map(_ => draw_answers(party, most_hours, edit rng)))
}

// Takes every turn in a drawn order. Each thing that's asked for is given four times in five.
fn after_both_rounds(party: Party, answers: [Answers], seed: u32) -> (Gathering, List<Offer>) {
  var rng = random.new(u64(seed) + 1)
  var offers = offers_of(answers)
  var gathering = Gathering(party), order = List.filled_by(offers.size, seat => seat)
  rng.shuffle(edit order)
  for seat in order { expect gathering.choose_word(seat, "{seat}") }
  for seat in order.reversed() {
    expect gathering.answer(seat, "{seat}", offers[seat].answers)
  }

  rng.shuffle(edit order)
  for seat in order {
    some(:request(asked)) = gathering.open(seat, "{seat}") else break
    offers[seat].extra = Concession {
      money: if rng.below(5) > 0 { asked.money } else { 0 },
      hours: if rng.below(5) > 0 { asked.hours } else { 0 },
      dates: asked.dates.filter(_ => rng.below(5) > 0),
    }

    expect gathering.reply(seat, "{seat}", offers[seat].extra)
  }

  (gathering, offers)
}

fn fare_of(offer: Offer, it: Idea) -> Int? {
  if offer.answers.trips.get(it.place) is some(:fare(fare)) { Int(fare) } else { none }
}

fn tasks_of(roster: [Duty], seat: Int) -> List<Task> {
  roster.filter(duty => duty.worker == :sibling(seat)).map(duty => duty.task)
}

fn time_of(roster: [Duty], seat: Int) -> Int { tasks_of(roster, seat).sum(task => Int(task.hours)) }

fn help_in(roster: [Duty]) -> List<Int> {
  roster.filter(duty => duty.worker == :hired).map(duty => Int(duty.task.hire else 0))
}

// Every way to hand out the tasks, allowed or not, in alphabetical order with hired help last.
fn every_roster(tasks: [Task], siblings: Int) -> List<List<Duty>> {
  task = tasks.first() else return [[]]
  workers = List.filled_by(siblings, seat => Worker.sibling(seat)) + [Worker.hired]
  rests = every_roster(tasks[1..], siblings)
  workers.flat_map(worker => rests.map(rest => [Duty { task, worker }].list() + rest))
}

fn is_allowed(it: Idea, roster: [Duty], offers: [Offer]) -> Bool {
  if roster.any(duty => duty.worker == :hired and duty.task.hire is none) { return false }
  var pot = 0
  for seat, offer in offers {
    left = Int(offer.answers.budget) + offer.extra.money - (fare_of(offer, it) else return false)
    is_willing = offer.answers.wishes.get(it.name) is some(:yes | :maybe)
      and tasks_of(roster, seat)
        .all(task => offer.answers.jobs.get(task.job) is some(:yes | :maybe))
    has_time = time_of(roster, seat) <= Int(offer.answers.hours) + offer.extra.hours
    if left < 0 or not is_willing or not has_time { return false }
    pot += left
  }

  it.cost + help_in(roster).sum() <= pot
}

fn plain_roster(it: Idea, offers: [Offer]) -> List<Duty>? {
  allowed = every_roster(it.tasks, offers.size).filter(roster => is_allowed(it, roster, offers))
  allowed.min_by(roster => {
    var overtime = 0, chores = 0, squares = 0
    for seat, offer in offers {
      overtime += max(0, time_of(roster, seat) - offer.answers.hours)
      chores += tasks_of(roster, seat).count(task => offer.answers.jobs.get(task.job) == :maybe)
      squares += time_of(roster, seat).pow(2)
    }

    (overtime, help_in(roster).sum(), help_in(roster).size, chores, squares)
  })
}

fn plain_date(party: Party, offers: [Offer]) -> Date? {
  open = party.dates.filter(date => offers.all(offer => {
    offer.answers.dates.get(date) == :yes or offer.extra.dates.has(date)
  }))

  open.min_by(date => (Int(date.day) - 14).abs())
}

fn without_extras(offers: [Offer]) -> List<Offer> {
  offers.map(offer => Offer { answers: offer.answers })
}

// The most loved wins, then one that needs no stretch, then the one with less to share, then the
// one with the lower listed price, and then the first listed.
fn plain_option(party: Party, offers: [Offer]) -> Option? {
  date = try plain_date(party, offers)
  possible = party.ideas.filter_map(it => {
    roster = plain_roster(it, without_extras(offers)) else try plain_roster(it, offers)
    Option { idea: it, date, roster }
  })

  possible.min_by(it => {
    love = offers.count(offer => offer.answers.wishes.get(it.idea.name) == :yes)
    needs_stretch = plain_roster(it.idea, without_extras(offers)) is none
    (-love, needs_stretch, it.idea.cost + help_in(it.roster).sum(), it.idea.cost)
  })
}

// Raises what everybody has given to one level after another, until the cost is met.
fn fill(cost: Int, credits: [Int], rooms: [Int]) -> List<Int> {
  var shares = rooms.map(_ => 0), level = 0
  while shares.sum() < cost {
    level += 1
    for seat, room in rooms {
      if shares.sum() < cost { shares[seat] = (level - credits[seat]).clamp(0, room) }
    }
  }

  shares
}

fn is_agreed(offers: [Offer], proposal: Proposal) -> Bool {
  offers.all(offer => offer.answers.votes.get(proposal) == true)
}

fn plain_envelopes(party: Party, option: Option, offers: [Offer]) -> List<Envelope> {
  var envelopes = List.filled_by(offers.size, seat => {
    fare = Money(fare_of(offers[seat], option.idea) else panic("everybody can come"))
    hours = time_of(option.roster, seat)
    Envelope {
      share: 0,
      fare,
      budget: offers[seat].answers.budget,
      tasks: tasks_of(option.roster, seat),
      hours,
      hours_offered: offers[seat].answers.hours,
      credit: Credit {
        travel: if is_agreed(offers, :count_travel) { fare } else { 0 },
        work: if is_agreed(offers, :count_work) { hours * party.hourly_rate } else { 0 },
      },
    }
  })

  cost = option.idea.cost + help_in(option.roster).sum()
  left = envelopes.map(it => Int(it.budget) - it.fare)
  rooms = left.map(it => max(0, it))
  credits = envelopes.map(it => Int(it.credit.travel) + it.credit.work)
  first = fill(min(cost, rooms.sum()), credits, rooms)
  extras = List.filled_by(left.size, seat => max(0, offers[seat].extra.money + min(0, left[seat])))
  second = fill(cost - first.sum(), extras.map(_ => 0), extras)
  for seat in 0..offers.size { envelopes[seat].share = first[seat] + second[seat] }
  envelopes
}

fn plain_board(party: Party, offers: [Offer]) -> Board {
  option = plain_option(party, offers) else return :no_plan(party.dates.any(date => {
    offers.all(offer => offer.answers.dates.get(date) is some(:yes | :maybe))
  }))

  envelopes = plain_envelopes(party, option, offers)
  may_show = is_agreed(offers, :show_shares)
    and not is_agreed(offers, :count_travel)
    and envelopes.all(it => it.share + it.fare < it.budget)
  fitting = party.ideas.filter(it => plain_roster(it, without_extras(offers)) is not none)
  :decided(Announcement {
    option,
    shares: if may_show { envelopes.map(it => it.share) } else { none },
    within_reach: fitting.map(it => it.name),
  })
}

fn expect_the_plain_result(gathering: Gathering, offers: [Offer]) {
  board = gathering.board()
  expect board == plain_board(gathering.party, offers)

  :decided(announced) = board else return
  for seat, envelope in plain_envelopes(gathering.party, announced.option, offers) {
    expect gathering.open(seat, "{seat}") == :envelope(envelope)
  }
}

test "the celebration, the date, the jobs and the shares are the plain version's" (seed: u32) {
  (party, answers) = draw_family(seed)
  (gathering, offers) = after_both_rounds(party, answers, seed)
  expect_the_plain_result(gathering, offers)
}

// A run tries few seeds, so these are always tried, and are known to reach the rarer endings.
test "the first 400 families get the plain version's result, and end in every way" {
  set_time_limit(120s)
  var endings = Map<Text, Int>()
  for seed in 0..400 {
    (party, answers) = draw_family(u32(seed))
    (gathering, offers) = after_both_rounds(party, answers, u32(seed))
    expect_the_plain_result(gathering, offers)
    for ending in endings_of(gathering.party, offers) { endings.get_or_insert(ending, 0) += 1 }
  }

  expect endings.size == 8 and endings.all((_, count) => count >= 10)
}

fn endings_of(party: Party, offers: [Offer]) -> List<Str> {
  :decided(plan) = plain_board(party, offers) else return ["no plan"]
  envelopes = plain_envelopes(party, plan.option, offers)
  endings = [
    ("shown shares", plan.shares is not none),
    ("hired help", plan.option.roster.any(duty => duty.worker == :hired)),
    ("a share at its limit", envelopes.any(it => it.share + it.fare == it.budget)),
    ("a credit above a share", envelopes.any(it => it.share == 0 and it.fare < it.budget)),
    ("conceded money", envelopes.any(it => it.share + it.fare > it.budget)),
    ("conceded hours", envelopes.any(it => it.hours > it.hours_offered)),
    ("a conceded date", offers.any(offer => offer.extra.dates.has(plan.option.date))),
  ]
  endings.filter(it => it.1).map(it => it.0)
}

type Objection = veto | no_answer | too_far | fare_too_high | nobody_will_do_the_job

// Adds a free ball that everybody would love, so that it would win if nothing stood in its way.
fn with_a_ball(seed: u32) -> (Party, List<Answers>) {
  var (party, answers) = draw_family(seed)
  party.ideas.insert(0, idea("Ball", 0, tasks: [Task { job: :slideshow, hours: 0 }], place: "Hall"))
  for edit it in answers {
    it.wishes["Ball"] = :yes
    it.trips["Hall"] = :fare(0)
    it.jobs[:slideshow] = :yes
  }

  (party, answers)
}

// proofs/secrecy.stet proves this of any two gatherings that are alike. Here it's seen that these
// are.
test "an idea that's ruled out leaves the same board, whoever did it and why" (seed: u32, by: u8) {
  var (party, answers) = with_a_ball(seed)
  if after_both_rounds(party, answers, seed).0.board() is :decided(plan) {
    expect plan.option.idea.name == "Ball"
  }

  seat = Int(by) % answers.size
  match each(Objection.all) {
    :veto => answers[seat].wishes["Ball"] = :no
    :no_answer => _ = answers[seat].wishes.swap_remove("Ball")
    :too_far => answers[seat].trips["Hall"] = :too_far
    :fare_too_high =>
      answers[seat].trips["Hall"] = :fare(Money(answers[seat].budget * 115 / 100 + 1))
    :nobody_will_do_the_job => for edit it in answers { it.jobs[:slideshow] = :no }
  }

  // It's even the board that they'd have had if the ball had never been thought of.
  (without_it, as_drawn) = draw_family(seed)
  expect after_both_rounds(party, answers, seed).0.board()
    == after_both_rounds(without_it, as_drawn, seed).0.board()
}
