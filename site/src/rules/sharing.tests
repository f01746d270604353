import ./answers { Proposal }
import ./helpers { easygoing, idea, june, offers_of, party_with }
import ./party { Task }
import ./roster { Duty }

fn offers_with(budgets: [Money], agreed: [Proposal] = []) -> List<Offer> {
  offers_of(budgets.map(budget => {
    var answers = easygoing(party_with([]), budget)
    for proposal in agreed { answers.votes[proposal] = true }
    answers
  }))
}

fn means_of(limits: [Size], fares: [Money] = [0, 0, 0, 0]) -> List<Means> {
  List.filled_by(4, seat => Means { fare: fares[seat], limit: limits[seat] })
}

// The first sibling cooks for two hours, which are worth $40.
fn shares_of(total: Size, means: [Means], offers: [Offer]) -> List<Int> {
  cooking = Task { job: :cooking, hours: 2 }
  roster = [Duty { task: cooking, worker: :sibling(0) }]
  option = Option { idea: idea("Tea", 900, tasks: [cooking]), date: june(12), roster }
  share_out(total, means, option, offers, 20)
}

test "a raised limit is used only once every budget is spent, and then evenly" {
  (means, offers) = (means_of([100, 260, 900, 900]), offers_with([100, 250, 250, 300]))
  expect shares_of(880, means, offers) == [100, 250, 250, 280]
  expect shares_of(910, means, offers) == [100, 254, 253, 303]
  expect shares_of(1000, means, offers) == [100, 260, 295, 345]
}

test "a real fare always comes out of its owner's limit, and earns credit only if all agree" {
  means = means_of([500, 500, 500, 500], fares: [0, 100, 400, 0])
  budgets = [Money(500), 500, 500, 500]
  expect shares_of(700, means, offers_with(budgets)) == [200, 200, 100, 200]
  expect shares_of(701, means, offers_with(budgets, agreed: [:count_travel])) == [267, 167, 0, 267]
  expect shares_of(680, means, offers_with(budgets, agreed: [:count_work])) == [167, 207, 100, 206]
}

test "a fare above its owner's limit gives a share of nothing" {
  means = means_of([500, 600, 500, 500], fares: [0, 601, 0, 0])
  expect shares_of(1500, means, offers_with([500, 500, 500, 500])) == [500, 0, 500, 500]
}

test "final shares are shown only if each and its real fare are below the first budget" {
  (shares, budgets) = ([250, 250, 250, 250], [Money(300), 300, 300, 300])
  (fare, agreed, is_shown) = each(
    (Money(49), List.filled(1, Proposal.show_shares), true),
    (Money(50), List.filled(1, Proposal.show_shares), false),
    (Money(0), List<Proposal>(), false),
    (Money(0), Proposal.all.map(it => it), false),
  )
  means = means_of([900, 900, 900, 900], fares: [0, fare, 0, 0])
  expect may_show(shares, means, offers_with(budgets, agreed: agreed)) == is_shown
}
