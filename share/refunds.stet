// How much of a fare a delay earns back.

// Every amount is in whole shillings. The limit is far above any real fare, and only stops slips.
pub type Fare = Int where 1 <= it <= 100_000, "Enter a fare from 1 to 100,000, in whole shillings."
pub type Amount = Int where 0 <= it <= 100_000
pub type Percent = Int where 0 <= it <= 100, "Enter a whole percentage, up to 100."
pub type Threshold = Int where it >= 1, "Enter a delay of at least 1 minute."

// A delay of `from_minutes` or more earns `percent` of the fare. `row` tells a form's rows apart.
pub data Band { key row: Int, from_minutes: Threshold, percent: Percent }

pub data Scale { bands: List<Band> }
  where bands.size <= 12, "Use at most 12 bands.",
    is_rising(bands), "Give each band a delay of its own, and make a longer delay earn more."

pub fn is_rising(bands: [Band]) -> Bool {
  bands.all(band => {
    bands.count(other => other.from_minutes >= band.from_minutes and other.percent <= band.percent)
        == 1
      and bands.count(other => other.from_minutes == band.from_minutes) == 1
  })
}

// The bands may be in any order. `delay` is in minutes, and is negative for an early train.
pub fn Scale.percent_for(self, delay: Int) -> Percent {
  // It's the best band that the delay reaches, or else nothing.
  claim every band in @bands {
    if band.from_minutes <= delay { band.percent <= result }
  }

  claim result == 0 or any band in @bands { band.from_minutes <= delay and band.percent == result }

  // A train that wasn't late earns nothing.
  claim if delay <= 0 { result == 0 }

  @bands.filter(band => band.from_minutes <= delay).max_by(band => band.percent)?.percent else 0
}

// A part of a shilling is rounded up, in the passenger's favour.
pub fn refund(fare: Fare, percent: Percent) -> Amount {
  claim fare * percent <= result * 100 < fare * percent + 100
  claim result <= fare

  (fare * percent + 99) / 100
}

pub proof fn a_longer_delay_never_earns_less(scale: Scale, fare: Fare, shorter: Int, longer: Int) {
  require shorter <= longer
  claim refund(fare, scale.percent_for(shorter)) <= refund(fare, scale.percent_for(longer))
}
