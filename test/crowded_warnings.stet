// Checks that asking for many lists of warnings at once doesn't give a den away.
import ./harness
import ./stakeout { Stakeout }

fn main() {
  harness.save_survey()
  server = harness.start()
  Stakeout.unwarned().compare(tries: 40, burst: 64)
  harness.stop(server)
}
