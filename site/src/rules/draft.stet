// An interview that's under way, and may have blanks.
import ./answers { Answers, Proposal, Trip }
import ./party { Hours, Money, Party }

// Travel comes before money, so that people have their fares in mind when they name a limit.
pub table Step | label: Str {
  wishes       | "Wishes"
  dates        | "Dates"
  travel       | "Travel"
  money        | "Money"
  jobs         | "Jobs"
  fairness     | "Fairness"
  seal         | "Seal"
}

pub data Journey { place: Text, fare: Money?, is_too_far: Bool }

pub data Draft {
  // The questions that are answered by a choice are filled in here directly.
  choices: Answers,
  journeys: List<Journey>,
  budget: Money?,
  hours: Hours?,
}

// Nothing is chosen for a newcomer, since a default is one more thing to be too polite to change.
pub fn Draft.new(party: Party, earlier: Answers?) -> Draft {
  choices = earlier else Answers { budget: 0, hours: 0 }
  journeys = party.places().map(place => {
    fare: Money? = if choices.can_reach(place) { choices.fare(place) } else { none }
    Journey { place, fare, is_too_far: choices.trips.get(place) == :too_far }
  })

  Draft { choices, journeys, budget: earlier?.budget, hours: earlier?.hours }
}

pub fn Journey.trip(self) -> Trip? {
  if @is_too_far { :too_far } else { :fare(try @fare) }
}

// Says what still has to be answered before going on from a step, if anything does.
pub fn Draft.problem(self, party: Party, step: Step) -> Text? {
  match step {
    :wishes if not party.ideas.all(idea => @choices.wishes.has(idea.name)) =>
      "Choose an answer for each celebration."
    :dates if not party.dates.all(date => @choices.dates.has(date)) =>
      "Choose an answer for each date."
    :travel if @journeys.any(journey => journey.trip() is none) =>
      "Give a cost for each place, even if it’s 0."
    :money if @budget is none => "Give an amount, even if it’s 0."
    :jobs if @hours is none => "Give a number of hours, even if it’s 0."
    :jobs if not party.jobs().all(job => @choices.jobs.has(job)) => "Choose an answer for each job."
    :fairness if not Proposal.all.all(proposal => @choices.votes.has(proposal)) =>
      "Answer yes or no to each."
    else => none
  }
}

pub fn Draft.finished(self) -> Answers? {
  var trips = Map<Text, Trip>()
  for journey in @journeys { trips[journey.place] = try journey.trip() }
  Answers { ..@choices, budget: try @budget, hours: try @hours, trips }
}
