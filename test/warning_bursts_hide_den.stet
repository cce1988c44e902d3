// Checks that asking for many lists of warnings at once doesn't give a den away.
import ./harness { on_new_server }
import ./stakeout { Stakeout }

fn main() {
  on_new_server(server => Stakeout.unwarned(server.enroll()).compare(tries: 40, burst: 64))
}
