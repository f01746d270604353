// Families with no date that suits everybody, until Ben gives way on June 11.
import time { Date }
import ./answers { Answers, Concession }
import ./gathering { Gathering }
import ./helpers { easygoing, june, party_with, with_words }
import ./ideas { usual_ideas }
import ./party { Hours, Money, Party }
import ./results { Announcement, Envelope }

const cake = "Cake and old photos"
const picnic = "Picnic in the park"
const garden = "Garden party"
const dinner = "Dinner in a private room"
const lake = "Weekend at a lake house"
const dance = "Dinner dance with a band"
const nothing = Concession {}
const the_date = Concession { dates: [june(11)] }

fn family() -> Party {
  Party { ..party_with(usual_ideas), dates: [4, 11, 18, 25].map(june) }
}

fn siblings(loved: [Str], budget: Money = 2000, hours: Hours = 20) -> List<Answers> {
  var one = easygoing(family(), budget, hours: hours)
  for name in loved { one.wishes[name] = :yes }
  var answers = List.filled(4, one)
  for date in family().dates {
    answers[1].dates[date] = if date == june(11) { :maybe } else { :no }
  }

  answers
}

// Ben's fare to the parents' town is $30 more than he offers.
fn with_ben_short(take answers: List<Answers>) -> List<Answers> {
  answers[1].budget = 300
  answers[1].trips["Our parents’ town"] = :fare(330)
  answers
}

fn after_interviews(answers: [Answers]) -> Gathering {
  var gathering = with_words(family(), List.filled(4, Text("")))
  for seat, it in answers { expect gathering.answer(seat, "", it) }
  gathering
}

fn asked(answers: [Answers]) -> List<Concession> {
  gathering = after_interviews(answers)
  List.filled_by(4, seat => {
    some(:request(request)) = gathering.open(seat, "") else panic("there's a second round")
    request
  })
}

fn after_replies(answers: [Answers], given: [Concession]) -> Gathering {
  var gathering = after_interviews(answers)
  for seat, it in given { expect gathering.reply(seat, "", it) }
  gathering
}

fn after_ben_gives(answers: [Answers], given: Concession) -> Gathering {
  after_replies(answers, [nothing, given, nothing, nothing])
}

fn announced(gathering: Gathering) -> Announcement {
  :decided(plan) = gathering.board() else panic("there's a plan")
  expect plan.option.date == june(11)
  plan
}

fn envelopes(gathering: Gathering) -> List<Envelope> {
  List.filled_by(4, seat => {
    some(:envelope(envelope)) = gathering.open(seat, "") else panic("there's a plan")
    envelope
  })
}

fn shares(gathering: Gathering) -> List<Int> { envelopes(gathering).map(it => it.share) }

test "no money is asked for if the date alone brings an idea that's loved as much" {
  answers = with_ben_short(siblings([garden, dinner]))
  expect asked(answers) == [nothing, the_date, nothing, nothing]

  gathering = after_ben_gives(answers, the_date)
  expect announced(gathering).option.idea.name == dinner
  expect shares(gathering) == [367, 300, 367, 366]
  expect announced(gathering).within_reach == [dinner, lake, dance]
}

test "no hours are asked for if the date alone brings an idea that's loved as much" {
  answers = siblings([], budget: 1000, hours: 3)
  expect asked(answers) == [nothing, the_date, nothing, nothing]

  gathering = after_ben_gives(answers, the_date)
  option = announced(gathering).option
  expect option.idea.name == picnic and option.cost() == 600
  expect option.roster.filter(duty => duty.worker is :hired).map(duty => duty.task.job)
    == [:cooking]
  expect shares(gathering) == [150, 150, 150, 150]
  expect envelopes(gathering).all(it => it.hours <= 3)
  expect announced(gathering).within_reach == [picnic, garden, dinner, lake]
}

test "money that's given with the date lapses if it brings nothing better" {
  var answers = with_ben_short(siblings([garden, dinner, dance], budget: 1450))
  for name in [garden, dinner] { answers[3].wishes[name] = :maybe }
  (of_others, of_ben) = (Concession { money: 150 }, Concession { ..the_date, money: 45 })
  expect asked(answers) == [of_others, of_ben, of_others, of_others]

  gathering = after_ben_gives(answers, of_ben)
  expect announced(gathering).option.idea.name == dinner
  expect shares(gathering) == [367, 300, 367, 366]
  expect announced(gathering).within_reach == [dinner, lake]
}

test "the date alone can bring the favorite" {
  answers = siblings([garden])
  expect asked(answers) == [nothing, the_date, nothing, nothing]

  gathering = after_ben_gives(answers, the_date)
  expect announced(gathering).option.idea.name == garden
  expect shares(gathering) == [225, 225, 225, 225]
  expect announced(gathering).within_reach == [cake, picnic, garden, dinner, lake, dance]
}

test "money is asked for with the date, and used, if it brings a better-loved idea" {
  answers = with_ben_short(siblings([garden]))
  of_ben = Concession { ..the_date, money: 30 }
  expect asked(answers) == [nothing, of_ben, nothing, nothing]

  gathering = after_ben_gives(answers, of_ben)
  expect announced(gathering).option.idea.name == garden
  expect shares(gathering) == [300, 0, 300, 300]
  expect announced(gathering).within_reach == [dinner, lake, dance]
}

test "there's no plan if the date is refused" {
  expect after_ben_gives(siblings([garden]), nothing).board() == :no_plan(true)
}

test "the board is the same whoever gave way" {
  seat = each(0, 2, 3)
  var answers = with_ben_short(each(siblings([garden, dinner]), siblings([garden])))
  for edit it in answers { it.votes[:show_shares] = true }
  var given = asked(answers)
  by_ben = after_replies(answers, given).board()
  answers.swap(1, seat)
  given.swap(1, seat)
  expect asked(answers) == given
  expect after_replies(answers, given).board() == by_ben
}
