// A gap is money that the family is short of, for a better celebration or for the real bills.

const step = 5

// It's rounded before anybody is told of it, so that it isn't spelled out exactly.
pub fn rounded_up(gap: Size) -> Int { gap.ceil_div(step) * step }
