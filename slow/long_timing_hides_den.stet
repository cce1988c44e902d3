// Times the server for long enough to find a difference of a fraction of a millisecond. It takes
// about seven minutes, and README.md says how to run it.
import /test/harness { on_new_server }
import /test/stakeout { Stakeout }

fn main() {
  for (scattered, tries, burst) in [(0, 100, 64), (197, 100, 64), (197, 400, 1)] {
    on_new_server(server => Stakeout.withheld(server.enroll(), scattered).compare(tries, burst))
  }

  // The box has the den, and some of both regions.
  for box in [none, some("10,10,10.5,10.1")] {
    on_new_server(server => Stakeout.delayed(server.enroll(), box).compare(tries: 100, burst: 64))
  }

  on_new_server(server => Stakeout.unwarned(server.enroll()).compare(tries: 100, burst: 64))
}
