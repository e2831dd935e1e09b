// A wheat field that ripens every four hours, even while the player is away, or every hour once it
// has been sped up. It uses made-up times, so it runs at once.

import json { Json }
import recurring { Controller }

// The wheat and the controller are saved together, so a crash can't pay for a harvest twice.
data Farm is Json { wheat: Int, harvests: Controller, is_sped_up: Bool = false }

const wheat_per_harvest = 5

fn Farm.growing_time(self) -> Duration {
  if @is_sped_up { 1h } else { 4h }
}

fn collect_harvests(edit farm: Farm, now: Moment) {
  growing_time = farm.growing_time()
  loop {
    tick = farm.harvests.tick(now, after => after + growing_time)
    var has_finished = false
    for decision in tick.decisions {
      :started(run) = decision else continue
      farm.wheat += run.count * wheat_per_harvest
      Console.print("Collected {run.count.with_noun("harvest", "harvests")}: {farm.wheat} wheat")
      farm.harvests.finish(run.scheduled, now)
      has_finished = true
    }

    // A run that ends may let another start.
    if tick.wake != :now and not has_finished { return }
  }
}

// The crop that's growing starts again, at the new speed. A field can only be sped up once.
fn speed_up(edit farm: Farm, now: Moment) {
  collect_harvests(edit farm, now)
  if farm.is_sped_up { return }

  // Once all that's ripe has been collected, nothing is outstanding, so the change isn't refused.
  growing_time = farm.growing_time()
  farm.harvests.change_schedule(now, from: after => after + growing_time)
  farm.is_sped_up = true
  Console.print("The field now ripens every hour")
}

type Action = collect | speed_up

fn visit(edit farm: Farm, action: Action, now: Moment) {
  match action {
    :collect => collect_harvests(edit farm, now)
    :speed_up => speed_up(edit farm, now)
  }
}

fn main() {
  planted = Moment.from_seconds(1_800_000_000)
  var saved = json.encode(Farm { wheat: 0, harvests: Controller.new("wheat", after: planted) })
  visits: List<(Str, Duration, Action)> = [
    ("Four hours later", 4h, :collect),
    ("After a weekend away", 53h, :collect),
    ("With the clock turned back a day", 29h, :collect),
    ("And forward again", 53h, :collect),
    ("That evening", 57h, :collect),
    ("Spreading fertilizer before bed", 59h, :speed_up),
    ("Eight hours later", 67h, :collect),
  ]

  for (story, elapsed, action) in visits {
    Console.print("{story}...")
    var farm = json.decode_saved<Farm>(saved)
    visit(edit farm, action, planted + elapsed)
    saved = json.encode(farm)
  }
}
