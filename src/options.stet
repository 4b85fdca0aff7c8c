// What the command line may hold, and how each value is read. The comments on Options are --help.
import cli
import ./building { Building, Capacity, CarNumber, Timing, max_cars, occupied_floors, running_cars }
import ./car_lists { joined }
import ./outage { Outage }
import ./signs { Sign }

// Divides a building's floors among its elevators, to clear the morning crowd soonest. POPULATION
// is how many people work on floor 1, on floor 2 and so on. The lobby is floor 0.
// Each --sign fixes one zone, and the other floors and cars are planned around it. 2-4:1,3 gives
// floors 2 to 4 to cars 1 and 3, and 7:2 gives floor 7 to car 2. With 7-9 or 7, the cars are chosen
// for you. Cars are numbered from 1, in the order of --cars.
// --out 2 or --out 3,1 says which cars aren't running. The others keep their numbers. A car that's
// out is struck from any --sign and isn't replaced, so a sign that names cars needs one that runs.
// If the populations come straight after a list of cars, put -- before them.
pub data Options {
  populations: Populations,
  cars: Cars,         // how many riders each car holds, up to 500, as in 12,12,16,16
  travel: Size,       // time to travel one floor
  doors: Size,        // time to open and close the doors
  boarding: Size,     // time for one rider to get in or out
  signs: List<Sign>,  // keep these floors as one zone, with just these cars
  out: Outage?,       // plan without these cars, which are out of service
  exact: Bool,        // print the odds as exact fractions
} where travel > 0 or doors > 0 or boarding > 0, "--travel, --doors and --boarding can't all be 0"

pub Options is cli.Cli {
  populations as "POPULATION",
  cars as "--cars CAPACITIES",
  travel as "--travel SECONDS",
  doors as "--doors SECONDS",
  boarding as "--boarding SECONDS",
  signs as "--sign FLOORS[:CARS]",
  out as "--out CARS"
}

// The options that take no value. A test checks this list against --help.
pub const flags: List<Text> = ["--exact"]

pub fn Options.cars_out(self) -> List<CarNumber> { @out?.car_numbers else [] }

pub fn Options.building(self) -> Building {
  Building {
    floors: occupied_floors(@populations),
    running: running_cars(@cars.capacities, @cars_out()),
    installed_count: @cars.capacities.size,
    timing: Timing { travel: @travel, doors: @doors, boarding: @boarding },
  }
}

pub type Populations = List<Size>
  where it.any(people => people > 0), "has to be above 0 for at least one floor",
    can_count(it), "adds up to too many people to count"

fn can_count(populations: [Size]) -> Bool {
  var total: Size = 0
  for people in populations { total = Size.of(total + people) else return false }
  true
}

pub data Cars { capacities: List<Capacity> } where 1 <= capacities.size <= max_cars

pub Cars is Shown {
  fn text(self) -> Text { joined(@capacities) }
}

pub Cars is FromText {
  misfit = "must be one to four capacities from 1 to 500, as in 12,12,16,16"

  // Unlike a car's number, a capacity may have spaces around it, and a `+`.
  fn read(text: Str) -> Cars? {
    var capacities = List<Capacity>()
    for part in text.split(',') { capacities.push(try Capacity.of(try part.trim().to_int())) }
    if 1 <= capacities.size <= max_cars { Cars { capacities } } else { none }
  }
}
