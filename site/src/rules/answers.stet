// What one sibling says in private.
import json { Json }
import time { Date }
import ./party { Hours, Job, Money }

// The questions word these in their own ways. For a date, `maybe` is "at a pinch".
pub type Stance = yes | maybe | no

pub type Trip = fare(Money) | too_far

// Each of these takes effect only if every sibling says yes to it.
pub type Proposal = count_travel | count_work | show_shares

// A question that has no answer here counts as a no.
pub data Answers {
  // The most that they'll spend in all, including their own travel.
  budget: Money,
  hours: Hours,
  wishes: Map<Text, Stance> = Map(),
  dates: Map<Date, Stance> = Map(),
  trips: Map<Text, Trip> = Map(),
  jobs: Map<Job, Stance> = Map(),
  votes: Map<Proposal, Bool> = Map(),
}

pub Answers is Json

// Something beyond a first answer, which the second round asks for or is given.
pub data Concession { money: Money = 0, hours: Hours = 0, dates: List<Date> = [] }

pub Concession is Json

pub fn Concession.is_within(self, asked: Concession) -> Bool {
  @money <= asked.money and @hours <= asked.hours and @dates.all(date => asked.dates.has(date))
}

// All that one sibling has put on the table.
pub data Offer { answers: Answers, extra: Concession = Concession {} }

pub fn Answers.wish(self, idea: Str) -> Stance { @wishes.get(idea) else :no }

pub fn Answers.on_date(self, date: Date) -> Stance { @dates.get(date) else :no }

pub fn Answers.on_job(self, job: Job) -> Stance { @jobs.get(job) else :no }

pub fn Answers.can_reach(self, place: Str) -> Bool { @trips.get(place) is some(:fare(_)) }

// What it costs to get to a place and back. It's 0 for one that they can't reach.
pub fn Answers.fare(self, place: Str) -> Money {
  if @trips.get(place) is some(:fare(amount)) { amount } else { 0 }
}

pub fn Offer.money(self) -> Size { Int(@answers.budget) + @extra.money }

pub fn Offer.hours(self) -> Size { Int(@answers.hours) + @extra.hours }

pub fn Offer.is_free_on(self, date: Date) -> Bool {
  match @answers.on_date(date) {
    :yes => true
    :maybe => @extra.dates.has(date)
    :no => false
  }
}

// Takes back any money and hours that were conceded, and leaves the dates.
pub fn at_first_limits(offers: [Offer]) -> List<Offer> {
  offers.map(it => Offer { answers: it.answers, extra: Concession { dates: it.extra.dates } })
}

pub fn answers_in(offers: [Offer]) -> List<Answers> { offers.map(offer => offer.answers) }

pub fn all_agree(offers: [Offer], proposal: Proposal) -> Bool {
  claim result == every offer in offers { offer.answers.votes.get(proposal) == true }

  offers.all(offer => offer.answers.votes.get(proposal) else false)
}
