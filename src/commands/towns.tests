// The addresses and roads that the tests of several subjects use.

import ./rows { still }

pub const no_addresses = "name,lat,lon\n"

// The garage is at 1700, the bakery at 2000 and the school at 4000.
pub const town = """
  name,lat,lon
  Depot,52,5
  Garage,52.015279,5
  Bakery,52.017975,5
  School,52.035949,5
  """

pub fn past_the_garage() -> List<Int> { still(4, 0) + [500, 1100, 1700] }

pub fn on_to_school() -> List<Int> { [2400, 3000, 3600] + still(4, 4000) }

pub const countryside = "name,lat,lon\nDepot,52,5\nBakery,52.006,5\nFarm,52.045,5\nShop,52.081,5\n"

pub fn out_of_the_depot() -> List<Int> { still(5, 0) + [668, 1335, 2003, 2670] }
