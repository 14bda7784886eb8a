// The race that's on the table, and the hill that's being looked at.
import ./adoption
import ./clock
import ./rules/daylight { record_of, thefts_in }
import ./rules/hills { Hill }
import ./rules/race { run, usual_routes }
import ./rules/route { Route }
import ./rules/standings

pub live usual_race = run(usual_routes())
pub live current_race = if adoption.has_moved_pins { run(pinned_routes()) } else { @usual_race }
pub live order = standings.standings(@current_race, clock.tick)

fn pinned_routes() -> List<Route> {
  var routes = usual_routes()
  if adoption.ward is some(ward) { routes[Int(ward.hill)] = ward.route }
  routes
}

pub var selected: Hill? = none

pub live record = @selected.map(hill => record_of(hill, @current_race)) else []
pub live thefts = thefts_in(@record)

pub fn select(hill: Hill?) { @selected = hill }
