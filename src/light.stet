// Which parts of the water can be seen.
import ./game { Game }
import ./geometry { Vec, distance }

const lamp_reach = 15.0

pub type Light = daylight | lamps(left: Vec, right: Vec)

pub fn Light.of(game: Game) -> Light {
  if game.job is not :night_shift { return :daylight }
  :lamps(game.rig.tug(:left).position, game.rig.tug(:right).position)
}

pub fn Light.reaches(self, point: Vec) -> Bool {
  match self {
    :daylight => true
    :lamps(left, right) => min(distance(point, left), distance(point, right)) <= lamp_reach
  }
}
