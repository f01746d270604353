// Holds everybody's answers. They're private to this file, so the rest of the page can learn only
// what `board` and `ledger` tell everybody, and what `open` and `open_kitty` tell somebody who
// knows their secret word.
import json { Json }
import ./answers { Answers, Concession, Offer, all_agree, answers_in }
import ./bills {
  Bill, are_within_limits, each_is_paid_once, have_same_amounts, paid_by_kitty, paid_by_seat,
  paid_from, total_of,
}
import ./kitty { Kitty, files_figures, is_corrected_copy, is_unsealed_copy, takes_fresh_seals }
import ./old_ties { TieBreak }
import ./options { Option, fits, has_best_roster, have_same_means, is_listed, same_roster }
import ./party { Money, Party, is_same_name }
import ./plan { Plan, fare_to, has_fair_shares, keeps_promises, planned_means }
import ./results { Announcement, Envelope, announce, envelope_for, is_own_part, names_within_reach }
import ./roster { keeps_first_hours, offer_the_same_work }
import ./seat { Paper, Seat }
import ./second_round {
  have_same_costs_in_each_round, could_gain, decide, is_small, have_same_prospects_in_each_round,
  requests, same_choice, same_dates_and_ideas, same_second_round,
}
import ./sharing {
  Means, are_fair, are_safe_to_show, covers_within_limits, may_show, only_fair_shares, share_out,
  whole_credit,
}

part settling

part proofs/corrections
part proofs/empty_kitty
part proofs/one_plan
part proofs/secrecy
part proofs/turn_order

// Answers are filed by seat, and nothing records when they came.
pub type Gathering {
  pub readonly party: Party,
  seats: List<Seat>,
  // The siblings whose word has been replaced or added since everybody last sealed, in seat order.
  // Somebody else may have chosen it, so everybody is told.
  pub readonly new_words: List<Text> = [],
  // It's none until the family enters a bill.
  kitty: Kitty? = none,
  // This default is only for reading an old save, which lacks the field (see old_ties.stet). A new
  // gathering has today's rule, and so does an old one once it's reopened or a turn is sealed.
  pub readonly tie_break: TieBreak = :listed_price,
}
  claim @seats.size == @party.siblings.size
  // A fare or a limit outlasts no plan, and no limit is below its owner's budget.
  claim if @kitty is some(kept) {
    kept.accounts.size == @seats.size and every seat, account in kept.accounts {
      if account.slip.means() is some(means) {
        (every it in @seats { it.has_answered() })
          and @seats[seat].paper() is some(paper)
          and means.limit >= paper.answers.budget
      }
    }
  }
  // The claims on limits allow whatever was conceded, so this is what bounds them.
  claim every seat in @seats {
    if seat is :replied(paper, given) { is_small(given, paper.answers) }
  }
  // Once all have answered, nothing changes an answer without unsealing every envelope. So nobody
  // can probe for the others' limits alone.
  claim every method {
    if (old self).has_all_answers() {
      identical(@first_answers(), (old self).first_answers())
        or every seat in @seats { not seat.has_answered() }
    }
  }
  // Nothing is sealed until everybody has a word, and no seal outlasts anybody's word. So nobody
  // can take over the other turns behind the back of a sibling who has sealed.
  claim every method {
    every seat, it in @seats {
      if it.has_answered() and not identical(it, (old self).seats[seat]) {
        every earlier in (old self).seats { earlier.lock() is not none }
      }
    }
  }
  claim every method {
    every seat, earlier in (old self).seats {
      if earlier.lock() is not none and @seats[seat].lock() != earlier.lock() {
        @new_words.has(@party.siblings[seat]) and every it in @seats { not it.has_answered() }
      }
    }
  }
  // Nobody who is named for a new word drops off the list until everybody has sealed.
  claim every method {
    @has_all_answers() or every name in @party.siblings {
      if (old self).new_words.has(name) { @new_words.has(name) }
    }
  }
  // A plan that stands keeps its rule for ties, and every new one goes by the amount to share.
  claim every method {
    if @has_all_answers() and not identical(@seats, (old self).seats) { @tie_break is :to_share }
  }
  claim every method {
    if (old self).stage() is :planned(_) { @tie_break == (old self).tie_break }
  }
  // A new result or gap takes a fresh seal from everybody, so nobody can probe for one alone.
  claim every method {
    if @kitty is some(now) { takes_fresh_seals(old @kitty else Kitty(@seats.size), now) }
  }

pub Gathering is Json

// All that the shared screen is told, beside the party and who has a new word.
pub type Board =
  | choosing_words(have_words: List<Bool>)
  | first_round(have_answered: List<Bool>)
  | second_round(have_replied: List<Bool>)
  | decided(Announcement)
  | no_plan(has_a_date: Bool)

// What a sibling sees on their turn.
pub type Turn = interview(earlier: Answers?) | request(Concession) | envelope(Envelope)

type Stage = choosing_words | interviewing | asking(List<Concession>) | planned(Plan) | stuck

pub fn Gathering.new(party: Party) -> Gathering {
  Gathering { party, seats: List.filled(party.siblings.size, Seat.empty), tie_break: :to_share }
}

pub fn Gathering.board(self) -> Board {
  // While words or answers are coming in, the board tells who has had a turn and nothing else.
  claim if not @has_all_words() { result == :choosing_words(@seats.map(it => it.has_word())) }
  claim if @has_all_words() and not @has_all_answers() {
    result == :first_round(@seats.map(it => it.has_answered()))
  }

  // In the second round it tells only that, and that there's something to gain by holding one.
  claim if @has_all_answers() and not @has_all_replies() and could_gain(@party, @first_answers()) {
    result == :second_round(@seats.map(it => it.has_replied()))
  } else {
    result is not :second_round(_)
  }

  claim if result is :decided(plan) and plan.shares is some(shares) {
    shares.sum() == plan.option.cost()
  }

  claim if result is :decided(announced) {
    @stage() is :planned(plan)
      and identical(announced.option, plan.option)
      and announced.within_reach == names_within_reach(@party, @offers())
      and (if announced.shares is some(shown) { shown == plan.shares })
      and (announced.shares is not none)
        == are_safe_to_show(plan.shares, planned_means(plan.option, @offers()), @offers())
  }

  match @stage() {
    :choosing_words => :choosing_words(@seats.map(it => it.has_word()))
    :interviewing => :first_round(@seats.map(it => it.has_answered()))
    :asking(_) => :second_round(@seats.map(it => it.has_replied()))
    :planned(plan) => :decided(announce(@party, plan, @offers()))
    :stuck => :no_plan(@has_a_date())
  }
}

pub fn Gathering.has_word(self, seat: Int) -> Bool { @seats.get(seat)?.lock() is not none }

// Gives a word to a sibling who has none. The only way to change one is to `forget` it first.
pub fn Gathering.choose_word(edit self, seat: Int, lock: Str) -> Bool {
  claim result == (0 <= seat < @seats.size and old @seats[seat] is :empty)
  claim if result { @seats[seat] == :ready(lock) }
  claim @new_words == old @new_words and identical(@kitty, old @kitty)
  claim every other in 0..@seats.size {
    if other != seat or not result { identical(@seats[other], old @seats[other]) }
  }

  if @seats.get(seat) is not some(:empty) { return false }
  @seats[seat] = :ready(lock)
  true
}

pub fn Gathering.open(self, seat: Int, lock: Str) -> Turn? {
  // Nothing opens until everybody has a word, and then only to its owner's.
  claim if result is not none {
    @seats[seat].lock() == lock and every it in @seats { it.lock() is not none }
  }

  claim if @board() is :first_round(_) and @seats.get(seat)?.lock() == lock {
    result is some(:interview(_))
  }

  claim if result is some(:envelope(envelope)) {
    @seats[seat].offer() is some(offer)
      and envelope.share + envelope.fare <= offer.answers.budget + offer.extra.money
      and envelope.hours <= offer.answers.hours + offer.extra.hours
  }

  claim if result is some(:envelope(envelope)) {
    @stage() is :planned(plan)
      and envelope.share == plan.shares[seat]
      and is_own_part(envelope, plan.option, @offers(), seat, @party.hourly_rate)
  }

  claim if result is some(:interview(some(earlier))) {
    @seats[seat].paper() is some(paper) and identical(earlier, paper.answers)
  }

  claim if result is some(:request(asked)) {
    @seats[seat].paper() is some(paper) and is_small(asked, paper.answers)
  }

  // Once there's a plan, the right word always opens an envelope.
  claim if @board() is :decided(_) and @seats.get(seat)?.paper()?.lock == lock {
    result is some(:envelope(_))
  }

  if not @admits(seat, lock) { return none }
  match @stage() {
    :interviewing => :interview(@seats[seat].paper()?.answers)
    :asking(asked) => :request(asked[seat])
    :planned(plan) => :envelope(envelope_for(@party, plan, @offers(), seat))
    :choosing_words | :stuck => none
  }
}

// Files a sibling's answers. They can be changed only until the last sibling's are in, or else
// somebody could find the others' limits by trying one budget after another.
pub fn Gathering.answer(edit self, seat: Int, lock: Str, answers: Answers) -> Bool {
  claim result == (old @open(seat, lock) is some(:interview(_)))
  claim identical(@kitty, old @kitty)
  claim if result {
    identical(@seats[seat], Seat.answered(Paper { lock, answers }))
  }

  claim if result and @has_all_answers() {
    @new_words.is_empty()
  } else {
    @new_words == old @new_words
  }

  claim every other in 0..@seats.size {
    if other != seat or not result { identical(@seats[other], old @seats[other]) }
  }

  if not @admits(seat, lock) or not @has_all_words() or @has_all_answers() { return false }
  @seats[seat] = :answered(Paper { lock, answers })
  @tie_break = :to_share
  if @has_all_answers() { @new_words = [] }
  true
}

// Files what a sibling concedes in the second round, which may be all, part or none of what they
// were asked for.
pub fn Gathering.reply(edit self, seat: Int, lock: Str, given: Concession) -> Bool {
  claim identical(@first_answers(), old @first_answers()) and @new_words == old @new_words
  claim identical(@kitty, old @kitty)

  // It's taken just when their word would show them a request, and it gives no more than that.
  claim result
    == (old @open(seat, lock) is some(:request(asked))
      and given.money <= asked.money
      and given.hours <= asked.hours
      and every date in given.dates { asked.dates.has(date) })
  claim if result { @seats[seat] is :replied(_, filed) and filed == given }
  claim every other in 0..@seats.size {
    if other != seat or not result { identical(@seats[other], old @seats[other]) }
  }

  if not @admits(seat, lock) or @has_all_replies() { return false }
  asked = @requests() else return false
  if not given.is_within(asked[seat]) { return false }
  paper = @seats[seat].paper() else return false
  @seats[seat] = :replied(paper, given)
  @tie_break = :to_share
  true
}

// Starts the questions again, perhaps for a changed party. Each sibling's earlier answers wait
// behind their word, and there's no new result until all of them have sealed those again.
pub fn Gathering.reopened(self, party: Party) -> Gathering {
  claim every it in result.seats { not it.has_answered() }

  // Nobody gets answers or a word that weren't under their own name.
  claim every seat, name in party.siblings {
    result.seats[seat] is :empty or any earlier, other in @party.siblings {
      is_same_name(name, other)
        and result.seats[seat].lock() == @seats[earlier].lock()
        and identical(result.seats[seat].paper(), @seats[earlier].paper())
    }
  }

  // Whoever stays keeps their word.
  claim every seat, name in party.siblings {
    if @seat_of(name) is some(earlier) { result.seats[seat].lock() == @seats[earlier].lock() }
  }

  // Whoever was named for a new word still is, and so is a newcomer, once words have been chosen.
  claim every name in party.siblings {
    result.new_words.has(name)
      == if @seat_of(name) is some(earlier) {
        @new_words.has(@party.siblings[earlier])
      } else {
        not @new_words.is_empty() or any it in @seats { it.lock() is not none }
      }
  }

  // Nobody's answers are lost unless `losing_answers` warns of it.
  claim every earlier, name in @party.siblings {
    @seats[earlier].paper() is none
      or @losing_answers(party).has(name)
      or any it in result.seats { identical(it.paper(), @seats[earlier].paper()) }
  }

  // The bills are kept, and a kitty figure stays with its owner. Nothing else of the kitty does.
  claim (result.kitty is none) == (@kitty is none)
  claim if @kitty is some(was) and result.kitty is some(now) {
    now.bills == was.bills and now.gap is none and every seat, name in party.siblings {
      put_in = if @seat_of(name) is some(earlier) { was.accounts[earlier].put_in } else { 0 }
      now.accounts[seat].put_in == put_in and now.accounts[seat].slip is :blank
    }
  }

  seats = party.siblings.map(name => {
    if @seat_of(name) is some(seat) { @seats[seat].unsealed() } else { Seat.empty }
  })

  // If nobody has a word or has lost one, a change of names only corrects the first setup.
  has_begun = @seats.any(it => it.has_word()) or not @new_words.is_empty()
  new_words = party.siblings.filter(name => {
    if @seat_of(name) is some(seat) { @new_words.has(@party.siblings[seat]) } else { has_begun }
  })

  owners = party.siblings.map(name => @seat_of(name))
  Gathering { party, seats, new_words, kitty: @kitty?.without_plan(owners), tie_break: :to_share }
}

// The siblings who have answered, and whose names aren't in the changed party.
pub fn Gathering.losing_answers(self, party: Party) -> List<Text> {
  claim every seat, name in @party.siblings {
    @seats[seat].paper() is none
      or result.has(name)
      or any other in party.siblings { @seat_of(other) == seat }
  }

  var names = List<Text>()
  for seat, name in @party.siblings {
    is_kept = party.siblings.any(other => @seat_of(other) == seat)
    if @seats[seat].paper() is not none and not is_kept { names.push(name) }
  }

  names
}

// Erases the answers of a sibling who has forgotten their word, and unseals everybody else's.
pub fn Gathering.forget(edit self, seat: Int) {
  // It takes no word, so it mustn't leave those answers for whoever chooses the next one.
  claim if 0 <= seat < @seats.size {
    @seats[seat] is :empty and every it in @seats { not it.has_answered() }
  }

  claim every other in 0..@seats.size {
    if other != seat {
      @seats[other].lock() == old @seats[other].lock()
        and identical(@seats[other].paper(), old @seats[other].paper())
    }
  }

  claim if 0 <= seat < @seats.size {
    every name in @party.siblings {
      @new_words.has(name) == (name == @party.siblings[seat] or (old @new_words).has(name))
    }
  }

  // Their kitty figure goes too, with everybody's fare and limit. The bills are kept.
  claim if 0 <= seat < @seats.size and old @kitty is some(was) {
    @kitty is some(now)
      and now.bills == was.bills
      and now.gap is none
      and every other, it in now.accounts {
        it.slip is :blank
          and it.put_in == (if other == seat { 0 } else { was.accounts[other].put_in })
      }
  }

  if not (0 <= seat < @seats.size) { return }
  @new_words = @party.siblings.filter(name => name == @party.siblings[seat] or @new_words.has(name))
  @seats = @seats.map(it => it.unsealed())
  @seats[seat] = :empty
  owners = List.filled_by(@seats.size, other => if other == seat { none } else { some(other) })
  @kitty = @kitty?.without_plan(owners)
}

fn Gathering.stage(self) -> Stage {
  claim if result is :planned(plan) {
    is_listed(plan.option, @party)
      and fits(plan.option, @offers())
      and has_best_roster(plan.option, @offers())
      and keeps_promises(plan, @offers())
      and has_fair_shares(plan, @offers(), @party.hourly_rate)
  }

  // So all that's claimed of `decide` holds of the gathering's plan, or of its having none.
  claim if result is :planned(plan) { decide(@party, @offers(), @tie_break) == plan }
  claim if result is :stuck { decide(@party, @offers(), @tie_break) is none }
  claim (result is :choosing_words) == not @has_all_words()
  claim (result is :interviewing) == (@has_all_words() and not @has_all_answers())
  claim (result is :asking(_))
    == (@has_all_answers() and not @has_all_replies() and could_gain(@party, @first_answers()))

  if not @has_all_words() { return :choosing_words }
  if not @has_all_answers() { return :interviewing }
  if not @has_all_replies() and @requests() is some(asked) { return :asking(asked) }
  :planned(decide(@party, @offers(), @tie_break) else return :stuck)
}

fn Gathering.seat_of(self, name: Str) -> Int? {
  @party.siblings.find_where(other => is_same_name(name, other))
}

fn Gathering.admits(self, seat: Int, lock: Str) -> Bool {
  0 <= seat < @seats.size and @seats[seat].lock() == lock
}

fn Gathering.has_all_words(self) -> Bool { @seats.all(it => it.has_word()) }

fn Gathering.has_all_answers(self) -> Bool { @seats.all(it => it.has_answered()) }

fn Gathering.has_all_replies(self) -> Bool { @seats.all(it => it.has_replied()) }

// By seat. It's empty until everybody has answered.
fn Gathering.offers(self) -> List<Offer> {
  if not @has_all_answers() { return [] }
  @seats.map(it => it.offer() else panic("everybody has answered"))
}

fn Gathering.requests(self) -> List<Concession>? {
  if not @has_all_answers() { return none }
  requests(@party, @first_answers())
}

fn Gathering.first_answers(self) -> List<Answers> { answers_in(@offers()) }

fn Gathering.has_a_date(self) -> Bool {
  answers = @first_answers()
  @party.dates.any(date => answers.all(it => it.on_date(date) != :no))
}
