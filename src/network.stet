// A simulated network that delays, reorders, loses and repeats packets. A seed decides each fate.
import random
import ./plan { Millis, Outage }

// A network that lost everything would keep a run from ending.
pub type LossPercent = Int where 0 <= it <= 99
pub type Percent = Int where 0 <= it <= 100
pub type Delay = Millis where it >= 1

pub data Conditions {
  seed: u64 = 1,
  max_delay: Delay = 10,
  loss: LossPercent = 0,
  duplicates: Percent = 0,
}

pub type Network { conditions: Conditions, isolations: List<Outage>, rng: random.Rng }

pub fn Network.new(conditions: Conditions, outages: [Outage]) -> Network {
  isolations = outages.filter(outage => outage.kind is :isolate)
  Network { conditions, isolations, rng: random.new(conditions.seed) }
}

// The times at which copies of a packet that's sent now will arrive.
pub fn Network.arrivals(edit self, from: Size, to: Size, now: Int) -> List<Int> {
  if from == to { return [now] }  // It doesn't leave the machine.

  var times = List<Int>()
  copies = if @happens(@conditions.duplicates) { 2 } else { 1 }
  for _ in 0..copies {
    arrival = now + @rng.between(1, @conditions.max_delay)
    is_cut_off = @is_isolated(from, now) or @is_isolated(to, arrival)
    if not @happens(@conditions.loss) and not is_cut_off { times.push(arrival) }
  }

  times
}

fn Network.happens(edit self, percent: Percent) -> Bool { @rng.below(100) < percent }

fn Network.is_isolated(self, vault: Size, time: Int) -> Bool {
  @isolations.any(outage => outage.vault == vault and outage.start <= time < outage.end())
}
