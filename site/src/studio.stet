// The race that's on the table, the one in pencil, and the hill that's being looked at.
import ./adoption { Ward }
import ./clock
import ./rules/daylight { Theft, plum_thief, record_of, thefts_in }
import ./rules/hills { Hill }
import ./rules/race { run, usual_routes }
import ./rules/route { Route }
import ./rules/standings
import ./schemes

live table_routes = routes_with(adoption.ward)
live pencil_routes = routes_with(schemes.in_pencil.map(schemes.ward_of))
live original_race = run(usual_routes())

pub live current_race = if adoption.has_moved_pins { run(@table_routes) } else { @original_race }
pub live order = standings.standings(@current_race, clock.tick)

// All that's in pencil, and every comparison, comes from this race. It's read only if there's
// pencil.
pub live pencil_race = if schemes.in_pencil is none { @original_race } else { run(@pencil_routes) }
pub live has_pencil = @pencil_routes != @table_routes

fn routes_with(ward: Ward?) -> List<Route> {
  var routes = usual_routes()
  if ward is some(it) { routes[Int(it.hill)] = it.route }
  routes
}

pub var selected: Hill? = none

pub live record = @selected.map(hill => record_of(hill, @current_race)) else []
pub live thefts = thefts_in(@record)
pub live thief = plum_thief(@selected, @current_race, clock.tick)

pub fn is_lit(theft: Theft) -> Bool { theft.counts(clock.tick, @thief) }

pub fn select(hill: Hill?) { @selected = hill }
