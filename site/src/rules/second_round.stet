// Looks for small concessions that would bring a better celebration within reach, and makes the
// final decision once they've been given or refused.
import time { Date }
import ./answers { Answers, Concession, Offer, answers_in, at_first_limits }
import ./gap { rounded_up }
import ./old_ties { TieBreak, best_option_by, is_as_good_by, old_best_option }
import ./options {
  Option, best_date, first_room, fits, fits_first_limits, fits_in_first_hours,
  fits_with_best_roster, has_best_roster, hearts, is_listed, is_possible, room, stays_best,
  to_share,
}
import ./party { Hours, Idea, Money, Party }
import ./plan { Plan, has_fair_shares, keeps_first_limits, keeps_promises, plan_for }
import ./ranking { best_option, is_as_good, most_hearts }
import ./results { names_within_reach }
import ./roster { cost_of_help }
import ./stretch { least_stretches }

part proofs/prospects

pub const stretch_percent = 15
pub const stretch_hours = 2

type ExtraHours = Int where 0 <= it <= stretch_hours

// What to ask of each sibling, by seat. It's none if no small concession would help.
pub fn requests(party: Party, answers: [Answers]) -> List<Concession>? {
  claim if result is some(asked) {
    asked.size == answers.size and every seat, it in answers { is_small(asked[seat], it) }
  }

  // There's a second round just when it could bring a plan, or one that's better loved.
  claim (result is not none) == could_gain(party, answers)

  firm = first_offers(answers)
  stretched = at_full_stretch(party, answers)
  goal = try most_hearts(party, stretched)
  needs_date = best_date(party, firm) is none
  open_dates = party.dates.filter(date => needs_date and answers.all(it => it.on_date(date) != :no))
  for_dates = answers.map(it => {
    Concession { dates: open_dates.filter(date => it.on_date(date) == :maybe) }
  })

  prove if not needs_date { identical(baseline(party, stretched), firm) }
  prove if needs_date {
    every idea in party.ideas { not is_possible(party, idea, firm) }
  }

  fallback = most_hearts(party, baseline(party, stretched))
  if not is_better(goal, fallback) {
    return if needs_date { for_dates } else { none }
  }

  // Each is asked for the most that any way to a better plan could need of them.
  better = party.ideas.filter(idea => is_better(hearts(idea, firm), fallback))
  ways = least_stretches(better, stretched)
  List.filled_by(answers.size, seat => {
    money = ways.map(way => way.gap + way.unmet_fares[seat]).max() else panic("the goal is one way")
    hours = ways.map(way => way.overtime[seat]).max() else panic("the goal is one way")
    Concession {
      money: money_to_ask(answers[seat], money),
      hours: ExtraHours(hours),
      dates: for_dates[seat].dates,
    }
  })
}

// Nobody is asked for more than 15% on their budget, two more hours, or a date that they refused.
// It isn't a spec function, since saved replies are tested against it as they're read.
pub fn is_small(request: Concession, answers: Answers) -> Bool {
  Int(request.money) * 100 <= Int(answers.budget) * 15
    and request.hours <= 2
    and request.dates.all(date => answers.dates.get(date) == :maybe)
}

pub spec fn could_gain(party: Party, answers: [Answers]) -> Bool {
  (firm, stretched) = (first_offers(answers), at_full_stretch(party, answers))
  any idea in party.ideas {
    is_possible(party, idea, stretched) and every other in party.ideas {
      if is_possible(party, other, firm) { hearts(idea, stretched) > hearts(other, firm) }
    }
  }
}

fn first_offers(answers: [Answers]) -> List<Offer> { answers.map(it => Offer { answers: it }) }

fn at_full_stretch(party: Party, answers: [Answers]) -> List<Offer> {
  answers.map(it => Offer { answers: it, extra: most_to_ask(party, it) })
}

fn most_to_ask(party: Party, answers: Answers) -> Concession {
  dates = party.dates.filter(date => answers.on_date(date) == :maybe)
  Concession { money: most_money(answers), hours: stretch_hours, dates }
}

fn most_money(answers: Answers) -> Money { answers.budget * stretch_percent / 100 }

// Each is asked for as much of the whole gap as is small for them, so that one refusal needn't
// sink the plan. `share_out` then takes only what's needed.
fn money_to_ask(answers: Answers, needed: Size) -> Money {
  min(most_money(answers), rounded_up(needed))
}

// What more money or hours have to improve on. That's the first answers, with any conceded dates
// if no date suits everybody without them.
fn baseline(party: Party, offers: [Offer]) -> List<Offer> {
  firm = first_offers(answers_in(offers))
  if best_date(party, firm) is none { at_first_limits(offers) } else { firm }
}

// Anything is better than no plan.
fn is_better(love: Int, other: Int?) -> Bool { love > (other else return true) }

// Makes the plan, if anything fits. Money and hours lapse unless they buy something better.
pub fn decide(party: Party, offers: [Offer], tie_break: TieBreak) -> Plan? {
  claim if result is some(plan) {
    is_listed(plan.option, party) and keeps_promises(plan, offers)
  }

  claim if result is some(plan) { has_fair_shares(plan, offers, party.hourly_rate) }

  // There's a plan whenever anything fits, and nothing that fits is loved more.
  claim every other: Option {
    if is_listed(other, party) and fits(other, offers) {
      result is some(plan) and hearts(plan.option.idea, offers) >= hearts(other.idea, offers)
    }
  }

  // Nobody is taken past a first limit if a plan that's loved as much could have spared them all.
  claim every other: Option {
    if is_listed(other, party) and fits_first_limits(other, offers) {
      result is some(plan)
        and (keeps_first_limits(plan, offers)
          or hearts(plan.option.idea, offers) > hearts(other.idea, offers))
    }
  }

  // Nor is a celebration chosen over a cheaper one that's loved as much and needs no stretch.
  claim every other: Option {
    if is_listed(other, party) and fits_first_limits(other, offers) {
      result is some(plan) and is_as_good_by(tie_break, plan.option, other, offers)
    }
  }

  // Nor has the family more to share than they would for that one, counting any hired help.
  claim every other: Option {
    if tie_break is :to_share
        and is_listed(other, party)
        and fits_first_limits(other, offers)
        and result is some(plan) {
      hearts(plan.option.idea, offers) > hearts(other.idea, offers)
        or plan.shares.sum() <= other.idea.cost + cost_of_help(other.roster)
    }
  }

  // No other roster that fits is to be preferred to the plan's.
  claim if result is some(plan) {
    fits(plan.option, offers) and has_best_roster(plan.option, offers)
  }

  modest = baseline(party, offers)
  fallback = best_option_by(tie_break, party, modest)

  // Whatever fits the first limits also fits the baseline, if perhaps on another date.
  prove every other: Option {
    if is_listed(other, party) and fits_first_limits(other, offers) {
      fallback is some(it) and is_as_good_by(tie_break, it, other, offers)
    }
  } by {
    prove every offer in at_first_limits(offers) { offer.is_free_on(other.date) }
    prove best_date(party, modest) is not none
    spec moved = Option { ..other, date: best_date(party, modest) else other.date }
    prove modest.sum(offer => room(offer, other.idea))
      == offers.sum(offer => first_room(offer, other.idea))
    prove is_listed(moved, party) and fits(moved, modest)
    prove fits_in_first_hours(moved, party, modest)
    prove hearts(other.idea, offers) == hearts(other.idea, modest)
    prove if fallback is some(it) { hearts(it.idea, offers) == hearts(it.idea, modest) }
  }

  loved = fallback.map(it => hearts(it.idea, offers))
  if most_hearts(party, offers) is some(goal) and is_better(goal, loved) {
    option = try best_option_by(tie_break, party, offers)
    return plan_for(option, offers, party.hourly_rate)
  }

  option = try fallback
  proof stays_best(option, modest, offers)
  plan_for(option, modest, party.hourly_rate)
}
