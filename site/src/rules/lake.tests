import ./hop { to_seconds }
import ./pilots { Pilot, fly }

test "every lake can be crossed by steering for its wakes" {
  lake = each(Lake.heron, Lake.ferry, Lake.long)
  expect [30, 50, 110].any(millis => {
    fly(lake.water, :hunting, reaction_millis: millis).ending == :crossed
  })
}

test "a stone that goes straight makes a fair start, but never gets across" {
  lake = each(Lake.heron, Lake.ferry, Lake.long)
  run = fly(lake.water, each(Pilot.idle, Pilot.level))
  expect run.skips() >= 10 and run.ending != :crossed
}

test "the water along both shores stays still for as long as a run lasts" {
  water = each(Lake.heron, Lake.ferry, Lake.long).water
  for millis in 0..=45_000 by 5000 {
    for x in -100..100 {
      for y in [0.0, water.width] {
        expect water.surface_at(Vector { x: F64(x), y }, to_seconds(millis)).is_still()
      }
    }
  }
}
