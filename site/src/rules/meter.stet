// Puts the energy of a mix on the same scale as the curve.
import ./curve { top_level }
import ./energy { measure }
import ./loops { Slot }
import ./mixes { Mix }
import ./song { Song }

// `fullest` is the most energy that the peak can have, which is what it takes to reach No. 1.
pub type Meter { energies: List<(Slot, Int)>, fullest: Int }

pub fn Meter.new(song: Song) -> Meter {
  energies = song.loops.map(part => (part.slot, measure(part, song.home_key).energy))
  var meter = Meter { energies, fullest: 1 }
  for mix in mixes.all_allowed(song, :peak) {
    meter.fullest = max(meter.fullest, meter.energy(mix))
  }

  meter
}

pub fn Meter.energy(self, mix: Mix) -> Int {
  @energies.sum(((slot, energy)) => if mix.has(slot) { energy } else { 0 })
}

// From 0 for silence, up to 100.
pub fn Meter.level(self, mix: Mix) -> Int {
  min(top_level, (@energy(mix) * top_level).ceil_div(@fullest))
}
