// Checks that many fetches at once don't give a den away. slow/timing.stet tries harder.
import io
import ./harness
import ./stakeout { Stakeout }

fn main() {
  harness.save_survey()
  for is_delayed in [false, true] {
    server = harness.start()
    stakeout = if is_delayed { Stakeout.delayed() } else { Stakeout.withheld(scattered: 197) }
    stakeout.compare(tries: 40, burst: 64)
    harness.stop(server)
    io.remove_tree("data")
  }
}
