// Checks that many fetches at once don't give a den away. slow/timing.stet tries harder.
import ./harness
import ./stakeout { Stakeout }

fn main() {
  harness.save_survey()
  server = harness.start()
  Stakeout(scattered: 197).compare(tries: 40, burst: 64)
  harness.stop(server)
}
