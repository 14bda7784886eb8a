// The races that the page tests compare the page with.
import ../rules/hills { Hill }
import ../rules/point { Point }
import ../rules/race { Race, run, usual_routes }
import ../rules/route { Route }

pub fn original_race() -> Race { run(usual_routes()) }

// The race in which one pin is this step from its usual spot. Pins count from 1, as on the page.
pub fn rerouted_race(hill: Hill, pin: Int, step: Point) -> Race {
  var routes = usual_routes()
  routes[Int(hill)].move_pin(pin - 1, Route.usual(hill).pins[pin - 1].plus(step))
  run(routes)
}
