// Checks that many fetches at once don't give a den away. slow/long_timing_hides_den.stet tries
// harder.
import ./harness { on_new_server }
import ./stakeout { Stakeout }

fn main() {
  on_new_server(server => {
    Stakeout.withheld(server.enroll(), scattered: 197).compare(tries: 40, burst: 64)
  })

  on_new_server(server => Stakeout.delayed(server.enroll()).compare(tries: 40, burst: 64))
}
