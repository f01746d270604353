// What the family settles in the open, before anybody answers a private question.
import json { Json }
import time { Date }
import unicode
import extra/text_order

// With only two siblings, each could work out the other's answers from the plan.
pub const min_siblings = 3

// These keep an interview short, and the search through every way to share out the jobs quick.
pub const max_siblings = 6
pub const max_dates = 8
pub const max_ideas = 8
pub const max_tasks = 5

pub type Money = Int where 0 <= it <= 1_000_000, "Enter a whole amount, from 0 to 1,000,000."
pub type Hours = Int where 0 <= it <= 999, "Enter whole hours, from 0 to 999."

pub table Currency | code: Str | symbol: Str {
  dollars          | "USD"     | "$"
  euros            | "EUR"     | "€"
  pounds           | "GBP"     | "£"
}

pub table Job | label: Str {
  bookings    | "Making the bookings"
  invitations | "Sending the invitations"
  cooking     | "Cooking"
  cake        | "Baking the cake"
  decorating  | "Decorating"
  slideshow   | "Making the slideshow"
  toast       | "Giving the toast"
  cleanup     | "Cleaning up"
}

pub type Picture = cake | picnic | garden | dinner | dance | cabin | boat | travel

// A job that a celebration needs. It has no `hire` price if only one of the family can do it.
pub data Task { job: Job, hours: Hours, hire: Money? = none }

// A possible celebration. Its `cost` leaves out travel, and any help that has to be hired.
pub data Idea { name: Text, picture: Picture, place: Text, cost: Money, tasks: List<Task> }

pub data Party {
  parents: Text,
  anniversary: Date,
  siblings: List<Text>,
  dates: List<Date>,
  ideas: List<Idea>,
  currency: Currency = :dollars,
  // What an hour's work is worth, if everybody agrees to count it.
  hourly_rate: Money = 20,
}

pub Party is Json

pub fn Party.places(self) -> List<Text> {
  var places = List<Text>()
  for idea in @ideas {
    if not places.has(idea.place) { places.push(idea.place) }
  }

  places
}

// The jobs that at least one of the ideas needs.
pub fn Party.jobs(self) -> List<Job> {
  Job.all.filter(job => @ideas.any(idea => idea.tasks.any(task => task.job == job)))
}

// Trims the names and sorts the lists. Ties are broken by position, so this is what keeps the
// order in which the names were typed out of the result.
pub fn Party.tidied(self) -> Party {
  names = @siblings.map(name => Text(unicode.trim(name))).filter(name => not name.is_empty())
  Party {
    ..self,
    parents: unicode.trim(@parents),
    siblings: names.sorted_by(name => (text_order.sort_key(name), name)),
    dates: @dates.sorted(),
  }
}

// Says what stops the interviews from starting, if anything does.
pub fn Party.problem(self) -> Text? {
  if @parents.is_empty() { return "Say whose anniversary it is." }
  if not (min_siblings <= @siblings.size <= max_siblings) {
    return "Name from {min_siblings} to {max_siblings} siblings."
  }

  if has_repeats(@siblings) {
    return "Two siblings have the same name. Add an initial to one."
  }

  if @dates.is_empty() { return "Add at least one date." }
  if @ideas.is_empty() { return "Add at least one celebration." }
  none
}

// Says what's wrong with an idea that's to go beside `others`, if anything is.
pub fn Idea.problem(self, others: [Idea]) -> Text? {
  if @name.is_empty() { return "Give it a name." }
  if others.any(other => is_same_name(other.name, @name)) { return "Another has that name." }
  if @place.is_empty() { return "Say where it is." }
  if @tasks.size > max_tasks { return "Choose up to {max_tasks} jobs." }
  none
}

pub fn is_same_name(a: Str, b: Str) -> Bool { unicode.name_key(a) == unicode.name_key(b) }

fn has_repeats(names: [Text]) -> Bool {
  names.any(name => names.count(other => is_same_name(name, other)) > 1)
}

// The four Saturdays that are nearest to the anniversary, less any that have gone by.
pub fn saturdays_around(anniversary: Date, today: Date) -> List<Date> {
  days = List.filled_by(28, i => i - 14).filter_map(offset => anniversary.plus_days(offset))
  days.filter(day => day.weekday() == saturday and day >= today)
}

const saturday = 6
