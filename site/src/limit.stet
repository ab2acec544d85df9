// The designer's yearly limit, and shares of a tree's live wood.

pub const highest = 50
pub const usual: Limit = 20

// The percentage of a tree's live wood that may go in one year.
pub type Limit = Int where 0 <= it <= highest

pub fn is_within(wood: Int, whole: Int, limit: Limit) -> Bool { wood * 100 <= whole * limit }

// A share in tenths of a percent, which is how the page shows it. It's rounded up, so that a cut
// that's over the limit never looks as if it's within it, and live wood never shows as nothing.
pub fn share(wood: Int, whole: Int) -> Int {
  require 0 <= wood <= whole
  claim every limit: Limit { (result <= limit * 10) == (wood * 100 <= whole * limit) }
  claim (result == 0) == (wood == 0)

  if whole == 0 { 0 } else { (wood * 1000).ceil_div(whole) }
}

expect share(1, 5) == 200 and share(20_001, 100_000) == 201 and share(0, 0) == 0
