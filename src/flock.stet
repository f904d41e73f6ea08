// The ducks, and the count of what has become of them. A duck keeps its place in the list for good.
import ./bay
import ./geometry { Vec }
import ./tide { ticks_per_second }

pub const cargo = 200

// The harbor draws a free duck into the pen well within this time, from this close to the net.
const holding_ticks = 5 * ticks_per_second
const holding_reach = 5.0

pub type Fate = afloat | penned | at_sea

pub data Motion { position: Vec, velocity: Vec }

// `ticks_at_net` says for how many ticks in a row it has been afloat near the net.
pub data Duck { motion: Motion, fate: Fate, ticks_at_net: Size = 0 }

pub data Tally { afloat: Int, penned: Int, at_sea: Int }

pub type Flock { pub readonly ducks: List<Duck>, pub readonly in_container: Size }
  // No duck is lost, and none comes from nowhere.
  claim @ducks.size + @in_container == cargo

  // None is ever on land.
  claim every duck in @ducks { bay.is_water(duck.motion.position) }

pub fn Flock.new() -> Flock { Flock { ducks: [], in_container: cargo } }

pub fn Flock.tally(self) -> Tally {
  // Every duck that has spilled is counted once, under its own fate.
  claim result.afloat + result.penned + result.at_sea == cargo - @in_container
  claim result.afloat == @ducks.count(duck => duck.fate is :afloat)
  claim result.penned == @ducks.count(duck => duck.fate is :penned)

  var tally = Tally { afloat: 0, penned: 0, at_sea: 0 }
  for index, duck in @ducks {
    invariant tally.afloat + tally.penned + tally.at_sea == index

    match duck.fate {
      :afloat => tally.afloat += 1
      :penned => tally.penned += 1
      :at_sea => tally.at_sea += 1
    }
  }

  tally
}

// How many of the afloat ducks are stuck at the net, as they are in a fold of the boom.
pub fn Flock.held(self) -> Int {
  claim result == @ducks.count(duck => duck.ticks_at_net >= 100)

  @ducks.count(duck => duck.ticks_at_net >= holding_ticks)
}

// Whether a duck's time at the net has gone up by a tick if it's afloat within 5 m of it, and has
// otherwise started again.
pub spec fn is_timed(before: Duck, after: Duck) -> Bool {
  is_at_net = after.fate is :afloat and bay.distance_to_net(after.motion.position) <= 5.0
  after.ticks_at_net == if is_at_net { before.ticks_at_net + 1 } else { 0 }
}

pub fn Flock.spill(edit self, motion: Motion) {
  require @in_container > 0
  proved require bay.is_water(motion.position)
  claim identical(@ducks, old @ducks + [Duck { motion, fate: :afloat }])

  @in_container -= 1
  @ducks.push(Duck { motion, fate: :afloat })
}

// Gives each duck its motion after a tick, and settles the fate of those that have left the bay.
pub fn Flock.move_to(edit self, motions: [Motion]) {
  require motions.size == @ducks.size
  proved require every motion in motions { bay.is_water(motion.position) }
  claim @ducks.size == (old @ducks).size
  claim every index, before in old @ducks {
    identical(@ducks[index].motion, motions[index])
      and @ducks[index].fate
        == if before.fate is :afloat { fate_at(motions[index].position) } else { before.fate }
      and is_timed(before, @ducks[index])
  }

  for index, edit duck in @ducks {
    duck.motion = motions[index]
    if duck.fate is :afloat { duck.fate = fate_at(duck.motion.position) }
    is_at_net = duck.fate is :afloat and bay.distance_to_net(duck.motion.position) <= holding_reach
    duck.ticks_at_net = if is_at_net { duck.ticks_at_net + 1 } else { 0 }
  }
}

fn fate_at(point: Vec) -> Fate {
  if bay.is_in_pen(point) { :penned } else if point.x >= bay.width { :at_sea } else { :afloat }
}
