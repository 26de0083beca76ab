// A chocolatier's recipe. One that couldn't temper anything is refused where it's read.
import bytes { Bytes }
import json { Json }
import ./name { Name }

pub type Celsius = Decimal(4)  // Common probes report sixteenths of a degree.
pub type Thousandths = Decimal(3)
pub type Seconds = Thousandths where it >= 0

pub type Segment = melt | cool | rewarm

// What one segment asks for. The band includes both of its ends.
pub data Target { low: Celsius, high: Celsius, hold_seconds: Seconds, aim: Celsius? = none }
  where low <= high, "low can't be above high",
    aim is not some(celsius) or low <= celsius <= high, "the aim can't be below low or above high"

pub data Recipe {
  melt: Target,
  cool: Target,
  rewarm: Target,
  limit: Celsius,                    // From rewarming on, a reading above this is an overshoot.
  max_gap_seconds: Seconds = 30,     // Readings that are further apart than this leave a gap.
  working_seconds: Seconds? = none,  // How long a batch may stay in temper.
  floor: Celsius? = none,            // In temper, a reading below this adds cold time.
  cold_seconds: Seconds = 0,         // How much cold time a batch may have.
}
  where cool.low <= rewarm.low and cool.high <= rewarm.high, "cool can't be warmer than rewarm",
    rewarm.high <= limit, "the limit can't be below the top of rewarm's band",
    limit < melt.low, "the limit must be below melt's band",
    max_gap_seconds > 0, "max_gap_seconds must be above 0",
    working_seconds is not some(seconds) or seconds > 0, "working_seconds must be above 0",
    floor is not some(celsius) or celsius <= rewarm.low, "the floor can't be above rewarm.low",
    cold_seconds == 0 or floor is not none, "cold_seconds needs a floor"

pub Recipe is Json, Bytes

pub type Recipes = Map<Name, Recipe>

pub fn Recipe.target(self, segment: Segment) -> Target {
  match segment {
    :melt => @melt
    :cool => @cool
    :rewarm => @rewarm
  }
}
