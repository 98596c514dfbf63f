// How much of each bottle is out in the tanks, and whether that leaves enough for another.
import ./bottle { Bottle }
import ./run { Run }

// A tank has its volume out from the pour that begins that bath until the pour that ends it.
fn in_tank(bottle: Bottle, tank: Run) -> Int {
  if tank.made == Int(bottle.id.bath) + 1 { tank.card.takes_from(bottle) } else { 0 }
}

pub fn out_of(bottle: Bottle, tanks: [Run]) -> Int { tanks.sum(tank => in_tank(bottle, tank)) }
