// What an officer is asked to look into.
import ./spans { Span }

pub type Tolerance = Duration where it >= 0s

// The noise was heard within `tolerance` of `time`, on either side.
pub data Complaint { address: Text, time: Moment, tolerance: Tolerance }

// The tolerance band. With no tolerance, it's the one moment.
pub fn Complaint.band(self) -> Span {
  // The last moment that there is has no span around it.
  claim every moment: Moment {
    if moment + 1us > moment {
      result.has(moment)
        == (moment == @time
          or -@tolerance.micros() <= moment.micros() - @time.micros() < @tolerance.micros())
    }
  }

  Span { start: @time - @tolerance, end: @time + max(@tolerance, 1us) }
}
