// The things that someone can put in the band's way.
import ./jokes { Joke }

pub const max_hazards = 5
pub const last_spot = 8

// Hazards stand at marked spots, which are far enough apart for each to have its own disaster.
pub type Spot = Int where 0 <= it <= last_spot

pub table Kind | label: Str {
  pothole      | "Pothole"
  dog          | "Sleeping dog"
  cart         | "Doubles cart"
}

pub data Hazard { kind: Kind, spot: Spot, joke: Joke? = none }

// How far a spot is along the way from the slate's left edge to the summit.
pub fn percent_of(spot: Spot) -> Int { 20 + 8 * spot }

pub fn nearest_spot(percent: F64) -> Spot {
  ((percent - 20.0) / 8.0).round().to_int_clamped(0, last_spot)
}

pub type Hazards { pub readonly all: List<Hazard> }
  claim @all.size <= max_hazards
  claim every later in 0..@all.size {
    every earlier in 0..later { @all[earlier].spot != @all[later].spot }
  }

pub fn Hazards.new() -> Hazards { Hazards { all: [] } }

pub fn Hazards.is_full(self) -> Bool { @all.size >= max_hazards }

// Does nothing if the road is full or the spot is taken.
pub fn Hazards.put(edit self, hazard: Hazard) {
  if not @is_full() and @all.all(other => other.spot != hazard.spot) { @all.push(hazard) }
}

// Puts a hazard where there's the most room, and the nearer the middle the better.
pub fn Hazards.add(edit self, kind: Kind) {
  spots: [Spot; 9] = [4, 3, 5, 2, 6, 1, 7, 0, 8]
  spot = spots.sorted_by(it => -@room_at(it))[0]
  @put(Hazard { kind, spot })
}

fn Hazards.room_at(self, spot: Spot) -> Int {
  @all.map(other => (Int(other.spot) - spot).abs()).min() else last_spot
}

// If another hazard has that spot, the two change places.
pub fn Hazards.move(edit self, index: Size, spot: Spot) {
  require index < @all.size
  claim @all.size == old @all.size and @all[index].spot == spot

  vacated = @all[index].spot
  if @all.find_where(other => other.spot == spot) is some(other) { @all[other].spot = vacated }
  @all[index].spot = spot
}

pub fn Hazards.set_joke(edit self, index: Size, joke: Joke?) {
  require index < @all.size

  @all[index].joke = joke
}

pub fn Hazards.remove(edit self, index: Size) {
  require index < @all.size

  _ = @all.remove(index)
}
