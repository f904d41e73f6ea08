// Which parts of the water can be seen.
import ./game { Game }
import ./geometry { Vec, distance }

pub type Light = daylight | lamps(left: Vec, right: Vec, reach: F64)

pub fn Light.of(game: Game) -> Light {
  reach = game.job.lamp_reach else return :daylight
  :lamps(game.rig.tug(:left).position, game.rig.tug(:right).position, reach)
}

pub fn Light.reaches(self, point: Vec) -> Bool {
  match self {
    :daylight => true
    :lamps(left, right, reach) => min(distance(point, left), distance(point, right)) <= reach
  }
}
