// What the arranger adds around a big jump.
import ./instruments { Drum }
import ./loops { steps_per_bar }
import ./strikes { Strike, is_percussion }

const roll: List<Drum> = [:snare, :snare, :snare, :snare, :high_tom, :high_tom, :tom, :tom]

// A bar of rising noise, which ends in a roll down the drums that grows louder.
pub fn fill() -> List<Strike> {
  claim result.any(strike => strike.sound == :riser)
  claim every strike in result { is_percussion(strike) and strike.sound != :drum(:crash) }

  var strikes: List<Strike> = [Strike { sound: :riser, step: 0, length: steps_per_bar }]
  for index, drum in roll {
    step = steps_per_bar - roll.size + index
    strikes.push(Strike { sound: :drum(drum), step, velocity: 70 + 7 * index })
  }

  strikes
}

pub fn crash() -> Strike { Strike { sound: :drum(:crash), step: 0, velocity: 110 } }
