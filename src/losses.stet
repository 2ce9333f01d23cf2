// How much time may go unmeasured, in a window or in a complaint's band.

// A whole percentage.
pub type LossAllowance = Int where 0 <= it <= 10

// Whether `lost` microseconds are at most the allowance's share of a length.
pub spec fn is_allowed(lost: Int, length: Duration, allowance: LossAllowance) -> Bool {
  lost * 100 <= length.micros() * allowance
}

// The most of a length that may be lost.
pub fn share_of(length: Duration, allowance: LossAllowance) -> Duration {
  require length >= 0s

  claim every lost: Int {
    (lost <= result.micros()) == is_allowed(lost, length, allowance)
  }

  micros = length.micros().mul_div(allowance, 100, :floor) else never
  micros * 1us
}

// What a window has to be: how long, and how much of that it may lose.
pub data Terms { length: Duration, allowance: LossAllowance } where length > 0s

pub fn Terms.most_lost(self) -> Duration { share_of(@length, @allowance) }

pub spec fn Terms.allows(self, lost_ms: Int) -> Bool {
  is_allowed(lost_ms * 1000, @length, @allowance)
}
