// A slow and obvious version of SPEC.md, for tests to compare with. It calls none of the program.

pub type SmallPopulation = Int where 0 <= it <= 5
pub type SmallCapacity = Int where 1 <= it <= 4

// One way for a full car's riders to pick floors. Its chance is `weight` over all loads' weights.
pub data Load { stops: Int, highest_floor: Int, weight: Int }

// `populations` are those of floors 1, 2, 3 and so on, with 0 for a floor that isn't served.
pub fn every_load(populations: [Int], capacity: Int) -> List<Load> {
  var loads = List<Load>()
  for code in 0..populations.size.pow(capacity) {
    var buttons = Set<Int>(), weight = 1
    for rider in 0..capacity {
      index = code / populations.size.pow(rider) % populations.size
      buttons.add(index + 1)
      weight *= populations[index]
    }

    highest_floor = buttons.keys().max() else panic("a car has a rider")
    if weight > 0 {
      loads.push(Load { stops: buttons.size, highest_floor, weight })
    }
  }

  loads
}
