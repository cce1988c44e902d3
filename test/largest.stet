// Runs the built server on the largest map, with the most sightings and lenses that it allows, and
// checks that a full page is the same after a kill.
import exec
import ./harness { Callers, sighting }

fn main() {
  harness.save_survey()
  var server = harness.start()
  callers = Callers.enroll()
  for column in 0..200 {
    callers.report(List.filled_by(500, row => sighting(column * 10, row * 4)))
  }

  callers.scatter_grants(199)
  number = callers.grant_square(0, 0, harness.side, 1)
  first = callers.fetch(number)
  if first.sightings.size != 200 { panic("the page isn't full") }

  _ = exec.stop(server, :kill, 0s)
  server = harness.start()
  if callers.fetch(number) != first { panic("the blur changed") }
  harness.stop(server)
}
