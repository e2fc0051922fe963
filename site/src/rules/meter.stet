// Puts the energy of a mix on the same scale as the curve.
import ./curve { top_level }
import ./energy { measure }
import ./loops { Slot }
import ./mixes { Mix }
import ./phrases
import ./ruling { Ruling }
import ./song { Song }

// `fullest` is the energy that it takes to reach No. 1, which is the most that the peak could have
// without marks, unless they force more than that on some week.
pub type Meter { energies: List<(Slot, Int)>, fullest: Int }

pub fn Meter.new(song: Song) -> Meter {
  energies = song.loops.map(part => (part.slot, measure(part, song.home_key).energy))
  var meter = Meter { energies, fullest: 1 }
  for mix in mixes.all_allowed(song, :peak) {
    meter.fullest = max(meter.fullest, meter.energy(mix))
  }

  // If the hook's rivals all outweigh the peak, the weeks before it still have to fit on the chart.
  openers = song.loops.filter(part => mixes.is_free(song, part, :before_peak))
  least = openers.map(part => meter.energy(Mix.silence().plus(part.slot))).min()
  if phrases.peak(song) > 0 and least is some(energy) { meter.fullest = max(meter.fullest, energy) }

  // So does the least that each week's marks leave it: its pins, or else its smallest loop.
  playable = song.loops.filter(part => part.has_notes())
  for week, ruling in Ruling.all(song) {
    may_play = if week < phrases.peak(song) { openers } else { playable }
    left = may_play.filter(part => not ruling.kept_out.has(part.slot))
    smallest = left.map(part => meter.energy(Mix.silence().plus(part.slot))).min() else 0
    meter.fullest = max(meter.fullest, max(meter.energy(ruling.pinned), smallest))
  }

  meter
}

pub fn Meter.energy(self, mix: Mix) -> Int {
  @energies.sum(((slot, energy)) => if mix.has(slot) { energy } else { 0 })
}

// It's 0 for silence and 100 for No. 1. A mix that would outdo any peak measures more than that.
pub fn Meter.level(self, mix: Mix) -> Int { (@energy(mix) * top_level).ceil_div(@fullest) }
