// Puts the energy of a mix on the same scale as the curve.
import ./curve { top_level }
import ./energy { measure }
import ./loops { Slot }
import ./mixes { Mix }
import ./phrases
import ./ruling { Ruling }
import ./song { Song }

type Energies = List<(Slot, Int)>

// `fullest` is the energy that it takes to reach No. 1.
pub type Meter { energies: Energies, fullest: Int }

// No. 1 is the fullest mix that the peak could have without marks, unless some week can't help
// having more. `rulings` has each week's.
pub fn Meter.new(song: Song, rulings: [Ruling]) -> Meter {
  energies = song.loops.map(part => (part.slot, measure(part, song.home_key).energy))
  fullest_peak = mixes.all_allowed(song, :peak).map(mix => total(energies, mix)).max() else 1
  peak = phrases.peak(song)
  (early, late) = (mixes.all_free(song, :before_peak), mixes.all_free(song, :after_peak))
  floors = List.filled_by(rulings.size, week => {
    free = if week < peak { early } else { late }

    // Marks never lower No. 1, even if they silence a week, so it's counted without them too.
    max(least(energies, free, rulings[week]), least(energies, free, Ruling {}))
  })

  Meter { energies, fullest: max(fullest_peak, floors.max() else 0) }
}

// The least energy that a week can have. That's its pins', or else that of the smallest free loop
// that isn't kept out.
fn least(energies: Energies, free: Mix, ruling: Ruling) -> Int {
  left = energies.filter(((slot, _)) => free.has(slot) and not ruling.kept_out.has(slot))
  max(total(energies, ruling.pinned), left.map(((_, energy)) => energy).min() else 0)
}

fn total(energies: Energies, mix: Mix) -> Int {
  energies.sum(((slot, energy)) => if mix.has(slot) { energy } else { 0 })
}

pub fn Meter.energy(self, mix: Mix) -> Int { total(@energies, mix) }

// It's 0 for silence and 100 for No. 1. A mix that would outdo any peak measures more than that.
pub fn Meter.level(self, mix: Mix) -> Int { (@energy(mix) * top_level).ceil_div(@fullest) }
