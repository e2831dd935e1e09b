// A wheat field that ripens every four hours, even while the player is away. It uses made-up times,
// so it runs at once.

import json { Json }
import recurring { Controller }

// The wheat and the controller are saved together, so a crash can't pay for a harvest twice.
data Farm is Json { wheat: Int, harvests: Controller }

const wheat_per_harvest = 5

fn collect_harvests(edit farm: Farm, now: Moment) {
  loop {
    tick = farm.harvests.tick(now, after => after + 4h)
    var has_finished = false
    for decision in tick.decisions {
      :started(run) = decision else continue
      farm.wheat += run.count * wheat_per_harvest
      Console.print("Collected {run.count.with_noun("harvest", "harvests")}: {farm.wheat} wheat")
      farm.harvests.finish(run.scheduled, now)
      has_finished = true
    }

    // A run that ends may let another start.
    if tick.wake != :now and not has_finished { return }
  }
}

fn main() {
  planted = Moment.from_seconds(1_800_000_000)
  var saved = json.encode(Farm { wheat: 0, harvests: Controller.new("wheat", after: planted) })
  visits = [
    ("Four hours later", 4h),
    ("After a weekend away", 53h),
    ("With the clock turned back a day", 29h),
    ("And forward again", 53h),
    ("That evening", 57h),
  ]

  for (story, elapsed) in visits {
    Console.print("{story}...")
    var farm = json.decode_saved<Farm>(saved)
    collect_harvests(edit farm, planted + elapsed)
    saved = json.encode(farm)
  }
}
