// The sheep. Each one's fleece takes the color of the plant that it's grazing on.
import bytes { Bytes }
import random
import ./yarn { Ball, Dye, Shade, longest_ball }

// Even a sheep that has just been shorn gives this much, so the knitters never have to wait.
pub const shortest_fleece = 90
const growth_per_row = 8

pub type Fleece = Int where shortest_fleece <= it <= longest_ball

pub data Sheep { name: Text, dye: Dye, fleece: Fleece }

pub const flock_size = 6

pub type SheepId = Int where 0 <= it < flock_size

// Half of the flock keeps to the plants of each shade, so there's always wool of both.
pub fn pasture_of(id: SheepId) -> Shade {
  if id < flock_size / 2 { :deep } else { :pale }
}

pub type Valley { pub readonly flock: List<Sheep>, rng: random.Rng }
  claim @flock.size == flock_size
  claim every id in 0..flock_size { @flock[id].dye.shade == pasture_of(id) }
  // No two sheep are alike, so one always has another color than a ball that has run out.
  claim every id in 0..flock_size {
    every other in 0..id { @flock[other].dye != @flock[id].dye }
  }

pub Valley is Bytes

pub fn Valley.new(seed: Int) -> Valley {
  flock: List<Sheep> = [
    Sheep { name: "Bramble", dye: :purple, fleece: 420 },
    Sheep { name: "Nutmeg", dye: :brown, fleece: 300 },
    Sheep { name: "Thistle", dye: :red, fleece: 180 },
    Sheep { name: "Clover", dye: :gold, fleece: 360 },
    Sheep { name: "Parsley", dye: :mint, fleece: 240 },
    Sheep { name: "Dumpling", dye: :pink, fleece: 120 },
  ]
  Valley { flock, rng: random.new(seed) }
}

// The numbers are spelled out, so that one slip can't change both this and the code.
pub spec fn grown(fleece: Int) -> Int {
  if fleece < 592 { fleece + 8 } else { 600 }
}

// Each sheep is as it `was`, or has just been shorn.
pub spec fn is_only_shorn(was: Valley, now: Valley) -> Bool {
  every id in 0..flock_size { now.flock[id] == was.flock[id] or now.flock[id].fleece == 90 }
}

// Lets the time of one row go by.
pub fn Valley.graze(edit self) {
  claim every id in 0..flock_size {
    @flock[id].dye == (old @flock)[id].dye and @flock[id].fleece == grown((old @flock)[id].fleece)
  }

  for id in 0..flock_size {
    @flock[id].fleece = min(@flock[id].fleece + growth_per_row, longest_ball)
  }
}

// Returns the sheep to shear when a ball of this color runs out. That's the woolliest one that has
// another color of the same shade.
pub fn Valley.successor(self, spent: Dye) -> SheepId {
  claim pasture_of(result) == spent.shade
  claim @flock[result].dye != spent
  claim every sheep in @flock {
    if sheep.dye.shade == spent.shade and sheep.dye != spent {
      sheep.fleece <= @flock[result].fleece
    }
  }

  claim never panics

  ids: [SheepId; 3] = if spent.shade is :deep { [0, 1, 2] } else { [3, 4, 5] }
  ids.max_by(id => (@flock[id].dye != spent, @flock[id].fleece)) else panic("there are three")
}

// Spins a sheep's fleece into a ball. The sheep wanders off to a plant that no other is eating.
pub fn Valley.shear(edit self, id: SheepId) -> Ball {
  claim result.dye == (old @flock)[id].dye and result.length == (old @flock)[id].fleece
  claim @flock[id].fleece == shortest_fleece
  claim every other in 0..flock_size { other == id or @flock[other] == (old @flock)[other] }
  claim never panics

  ball = Ball { dye: @flock[id].dye, length: @flock[id].fleece }
  free =
    Dye.all.filter(dye => dye.shade == pasture_of(id) and @flock.all(sheep => sheep.dye != dye))
  @flock[id].dye = @rng.choice(free) else panic("each shade has more plants than sheep")
  @flock[id].fleece = shortest_fleece
  ball
}
