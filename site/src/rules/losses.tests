import ./examples { all_named, counting_day, crowd, losses_in }
import ./model

test "with several missing, a theory about anything moves the parcels that the slow model says" {
  set_time_limit(120s)
  things = all_named(crowd)
  for seed in 0..1000 {
    log = counting_day(seed).scans
    for missing in [things[..2 + seed % 4], things[..6]] {
      losses = losses_in(log, missing)
      for item in things {
        expect losses.moved_with(item) == model.moved_with(log, item, missing)
      }
    }
  }
}
