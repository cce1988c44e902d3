// Checks that fetches which come one at a time don't give a den away.
import ./harness { on_new_server }
import ./stakeout { Stakeout }

fn main() {
  on_new_server(server => Stakeout.withheld(server.enroll(), scattered: 197).compare_best_times())
}
