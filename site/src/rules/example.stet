// A made-up family, so that one person can see the whole thing without answering four times.
import time { Date }
import ./answers { Answers, Proposal, Stance }
import ./gathering { Gathering }
import ./ideas { usual_ideas }
import ./party { Hours, Job, Money, Party, saturdays_around }
import ./seat { lock_for }

pub const word = "gold"

// Each letter is y, m or n, for yes, maybe or no. They follow the order of the party's lists.
table Sibling | budget: Money | hours: Hours | fares: [Money] | wishes: Str | dates: Str
    | jobs: Str {
  cara  | 800 | 8  | [0, 30, 60]     | "mmyyym" | "yyyn" | "mynmmymm"
  dev   | 700 | 4  | [380, 320, 400] | "mmmyyn" | "nmyy" | "ymnnnmmm"
  josie | 300 | 12 | [20, 40, 50]    | "myymyy" | "yyyy" | "mmyyymnm"
  theo  | 750 | 3  | [90, 0, 120]    | "mmmmmy" | "yyym" | "mmnnmnyy"
}

// Everybody's word is chosen and their answers are filled in, and all but Josie's are sealed.
pub fn family(anniversary: Date) -> Gathering {
  party = Party {
    parents: "Rose and Walter",
    anniversary,
    siblings: ["Cara", "Dev", "Josie", "Theo"],
    dates: saturdays_around(anniversary, anniversary.plus_months(-1) else anniversary),
    ideas: usual_ideas,
  }

  var filled = Gathering(party)
  for it in Sibling.all { _ = filled.choose_word(Int(it), lock_for(word)) }
  for seat, it in Sibling.all {
    _ = filled.answer(seat, lock_for(word), answers_of(it, party))
  }

  var gathering = filled.reopened(party)
  for it in [Sibling.cara, Sibling.dev, Sibling.theo] { take_turn(edit gathering, Int(it)) }
  gathering
}

// Takes every turn that's left in this round.
pub fn finish_round(edit gathering: Gathering) {
  (:first_round(are_done) | :second_round(are_done)) = gathering.board() else return
  for seat, is_done in are_done {
    if not is_done { take_turn(edit gathering, seat) }
  }
}

// Seals the answers as they stand, or says yes to whatever is asked.
fn take_turn(edit gathering: Gathering, seat: Int) {
  lock = lock_for(word)
  match gathering.open(seat, lock) {
    some(:interview(some(answers))) => _ = gathering.answer(seat, lock, answers)
    some(:request(asked)) => _ = gathering.reply(seat, lock, asked)
    else => {}
  }
}

// The same for settling up. Each seals their figures as they stand, or presses "Done".
pub fn finish_kitty_round(edit gathering: Gathering) {
  (:sealing(are_done, _) | :paying(are_done, _)) = gathering.ledger().standing else return
  lock = lock_for(word)
  for seat, is_done in are_done {
    if is_done { continue }
    match gathering.open_kitty(seat, lock) else continue {
      :form(form) => _ = gathering.seal_figures(seat, lock, form.figures)
      :statement(_) => _ = gathering.mark_done(seat, lock)
    }
  }
}

fn answers_of(sibling: Sibling, party: Party) -> Answers {
  var answers = Answers { budget: sibling.budget, hours: sibling.hours }
  for i, idea in party.ideas { answers.wishes[idea.name] = stance(sibling.wishes[i]) }
  for i, date in party.dates { answers.dates[date] = stance(sibling.dates[i]) }
  for i, place in party.places() { answers.trips[place] = :fare(sibling.fares[i]) }
  for i, job in Job.all { answers.jobs[job] = stance(sibling.jobs[i]) }
  for proposal in Proposal.all { answers.votes[proposal] = true }
  answers
}

table stance(letter: u8) -> Stance {
  'y'  => :yes
  'm'  => :maybe
  else => :no
}
