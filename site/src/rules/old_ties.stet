// This file is here only for old saves. An earlier version broke a tie by the listed price alone,
// and a family may have booked the plan that it made, so they keep it. ranking.stet has today's
// rule.
import json { Json }
import ./answers { Offer }
import ./options { Option, fits, hearts, is_best_arranged, is_listed, is_possible, try_idea }
import ./party { Idea, Party }
import ./ranking { best_option, by_love_and_price, is_as_good }

// `to_share` is today's rule, and `listed_price` is the old one.
pub type TieBreak = to_share | listed_price

pub TieBreak is Json

pub fn best_option_by(tie_break: TieBreak, party: Party, offers: [Offer]) -> Option? {
  match tie_break {
    :to_share => best_option(party, offers)
    :listed_price => old_best_option(party, offers)
  }
}

pub spec fn is_as_good_by(
  tie_break: TieBreak,
  option: Option,
  other: Option,
  offers: [Offer],
) -> Bool {
  match tie_break {
    :to_share => is_as_good(option, other, offers)
    :listed_price => was_as_good(option.idea, other.idea, offers)
  }
}

// More siblings love it than the other, or else as many do and its listed price is no higher.
spec fn was_as_good(idea: Idea, other: Idea, offers: [Offer]) -> Bool {
  hearts(idea, offers) > hearts(other, offers)
    or (hearts(idea, offers) == hearts(other, offers) and idea.cost <= other.cost)
}

pub fn old_best_option(party: Party, offers: [Offer]) -> Option? {
  claim if result is some(option) { is_listed(option, party) and fits(option, offers) }
  claim if result is some(option) { is_best_arranged(option, party, offers) }
  claim every other: Option {
    if is_listed(other, party) and fits(other, offers) {
      result is some(option) and was_as_good(option.idea, other.idea, offers)
    }
  }

  // Any tie that's left goes to the one that's listed first.
  claim if result is some(option) {
    any at in 0..party.ideas.size {
      party.ideas[at] == option.idea and every earlier in party.ideas[..at] {
        not (is_possible(party, earlier, offers) and was_as_good(earlier, option.idea, offers))
      }
    }
  }

  for idea in by_love_and_price(party, offers) {
    if try_idea(party, idea, offers) is some(option) { return option }
  }

  none
}
