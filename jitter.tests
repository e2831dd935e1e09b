// These come from a separate implementation of SipHash-2-4. If they change, users' runs will move.
test "the formula for jitter is fixed" {
  in_2027 = Moment.from_seconds(1_800_000_000)
  expect delay(0, "backup", Moment.epoch(), 1h) == 212_097_013us
  expect delay(7, "backup", in_2027, 1h) == 105_863_978us
  expect delay(7, "harvest", in_2027, 1h) == 446_145_744us
  expect delay(u64.max_value(), "", Moment.from_seconds(-1), 1h) == 1_336_510_787us
}

test "delays are spread evenly, whichever input varies" {
  varying = each("seed", "job", "time")
  var per_minute = [0; 10]
  for n in 0..2000 {
    delayed = match varying {
      "seed" => delay(u64(n), "backup", Moment.epoch(), 10m)
      "job" => delay(0, "backup {n}", Moment.epoch(), 10m)
      else => delay(0, "backup", Moment.epoch() + n * 24h, 10m)
    }

    per_minute[delayed / 1m] += 1
  }

  expect per_minute.all(count => 150 <= count <= 250)
}
