// Times the server for long enough to find a difference of a fraction of a millisecond. It takes
// about seven minutes, and README.md says how to run it.
import io
import /test/harness
import /test/stakeout { Stakeout }

fn on_new_server<E>(watch: fn() fails E) {
  server = harness.start()
  watch()
  harness.stop(server)
  io.remove_tree("data")
}

fn main() {
  harness.save_survey()
  on_new_server(() => Stakeout.withheld(scattered: 0).compare(tries: 100, burst: 64))
  on_new_server(() => Stakeout.withheld(scattered: 197).compare(tries: 100, burst: 64))
  on_new_server(() => Stakeout.withheld(scattered: 197).compare(tries: 400, burst: 1))
  on_new_server(() => Stakeout.delayed().compare(tries: 100, burst: 64))

  // The box has the den, and some of both regions.
  on_new_server(() => Stakeout.delayed(box: "10,10,10.5,10.1").compare(tries: 100, burst: 64))
  on_new_server(() => Stakeout.unwarned().compare(tries: 100, burst: 64))
}
