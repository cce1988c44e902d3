// Times the server for long enough to find a difference of a fraction of a millisecond. It takes
// about five minutes, and README.md says how to run it.
import io
import /test/harness
import /test/stakeout { Stakeout }

fn main() {
  harness.save_survey()
  for (scattered, tries, burst) in [(0, 100, 64), (197, 100, 64), (197, 400, 1)] {
    server = harness.start()
    Stakeout(scattered).compare(tries, burst)
    harness.stop(server)
    io.remove_tree("data")
  }
}
