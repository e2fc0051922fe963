// The songs that the page comes with.
import ./careers { Career }
import ./harmony { Key }
import ./instruments { Instrument, Octave }
import ./loops { Loop, Name, Slot }
import ./notation { hits, line }
import ./song { Song }

pub table Kit  | label: Str {
  synth_pop    | "Synth-pop loops"
  bedroom_soul | "Bedroom soul loops"
  house        | "House loops"
  blank        | "Empty loops"
}

pub fn Kit.song(self) -> Song {
  match self {
    :synth_pop => synth_pop()
    :bedroom_soul => bedroom_soul()
    :house => house()
    :blank => blank()
  }
}

fn beat(
  slot: Slot,
  take name: Name,
  kick: Str = "",
  snare: Str = "",
  clap: Str = "",
  hat: Str = "",
  open_hat: Str = "",
) -> Loop {
  Loop { slot, name, instrument: :kit, notes: hits([kick, "", snare, clap, hat, open_hat]) }
}

fn four_bars(
  slot: Slot,
  take name: Name,
  instrument: Instrument,
  pattern: Str,
  octave: Octave = 0,
) -> Loop {
  Loop { slot, name, instrument, bars: 4, octave, notes: line(pattern) }
}

// Am, F, C, G.
fn synth_pop() -> Song {
  long_notes = "7-------------.. 5-------------.. 9-------------.. 6-----------6-8-"
  motor = "7.7.e.7.7.7.e.7. 5.5.c.5.5.5.c.5. 9.9.d.9.9.9.d.9. 6.6.d.6.6.6.8.8."
  haze = "0--------------- 5--------------- 2--------------- 6---------------"
  stabs = "0-.0-.0-..0-.... 5-.5-.5-..5-.... 2-.2-.2-..2-.... 6-.6-.6-..6-.6-."
  verse = "..4.7.4.9-.87-.. ..5.7.5.9-.75-.. ..4.6.4.9-.86-.. 8-.76-.36---...."
  chorus = "b--b--a-b-e---b- c--c--b-a-9---7- b--b--a-b-d---b- a--9--8-----6-8-"
  Song {
    title: "Midnight Request Line",
    curve: Career.radio_staple.curve(),
    tempo: 120,
    home_key: Key { tonic: 9, scale: :minor },
    loops: [
      beat(0, "Heartbeat", kick: "x.......x.......", hat: "....x.......x..."),
      beat(
        1,
        "Big beat",
        kick: "x...x...x...x...",
        snare: "....x.......x...",
        clap: "....x.......x...",
        hat: "xx.xxx.xxx.xxx.x",
        open_hat: "..x...x...x...x.",
      ),
      four_bars(2, "Long notes", :round_bass, long_notes),
      four_bars(3, "Motor bass", :saw_bass, motor),
      four_bars(4, "Haze", :pad, haze),
      four_bars(5, "Stabs", :stab, stabs),
      four_bars(6, "Verse tune", :pluck, verse),
      four_bars(7, "Big chorus", :lead, chorus),
    ],
    rivals: [(0, 1), (2, 3), (6, 7)],
    crowned: 7,
  }
}

// Fm, B♭, E♭, Cm.
fn bedroom_soul() -> Song {
  stroll = "8-----.8..5-7-.. 4-----.4..8-6-.. 7-----.7..4-6-.. 5-----.5..9-7-.."
  keys = "1-----1-------.. 4-----4-------.. 0-----0-------.. 5-----5---5---.."
  strings = "1--------------- 4--------------- 0--------------- 5---------------"
  drops = "....a...8.....5. ....8...6....... ....9...7.....4. ....7...5......."
  confession = "..8-a-c---b-a-8- b-----a-8---6-8- 9---b-e---d-b-9- c-----b-9---7---"
  Song {
    title: "Rain on the Tape Deck",
    curve: Career.slow_burner.curve(),
    bars: 48,
    tempo: 84,
    home_key: Key { tonic: 3, scale: :major },
    loops: [
      beat(0, "Finger snaps", clap: "....x.......x..."),
      beat(
        1,
        "Head nod",
        kick: "x......x..x.....",
        snare: "....x.......x...",
        hat: "x.x.x.x.x.x.x..x",
        open_hat: "..............x.",
      ),
      four_bars(2, "Stroll", :round_bass, stroll),
      four_bars(3, "Dusty keys", :piano, keys),
      four_bars(4, "Low strings", :pad, strings, octave: -1),
      four_bars(5, "Raindrops", :bell, drops, octave: 1),
      four_bars(6, "Confession", :pluck, confession),
    ],
    rivals: [(0, 1)],
    crowned: 6,
  }
}

// Dm, F, C, G.
fn house() -> Song {
  offbeat = "..7-..7-..7-..77 ..9-..9-..9-..99 ..6-..6-..6-..66 ..a-..a-..a-..8-"
  dawn = "0--------------- 2--------------- 6--------------- 3---------------"
  piano = "0-.0-.0-.0-.0-.. 2-.2-.2-.2-.2-.. 6-.6-.6-.6-.6-.. 3-.3-.3-.3-.3-.."
  ripple = "7.4.97.4.97.b.9. 6.4.96.4.96.b.9. 6.3.86.3.86.a.8. 7.3.57.3.57.a.7."
  glint = "b.....e......... d.....b......... d.....a......... c.....a........."
  hands_up = "e-.e-.b-.b-.e-d- d-.d-.b-.9-.b-d- d-.d-.a-.a-.d-c- c-.c-.a-.c-.d-e-"
  Song {
    title: "Warehouse Sunrise",
    curve: Career.club_anthem.curve(),
    bars: 80,
    tempo: 126,
    home_key: Key { tonic: 2, scale: :dorian },
    loops: [
      beat(0, "Four to the floor", kick: "x...x...x...x..."),
      beat(
        1,
        "Hats and claps",
        clap: "....x.......x...",
        hat: "x..xx..xx..xx..x",
        open_hat: "..x...x...x...x.",
      ),
      four_bars(2, "Offbeat bass", :saw_bass, offbeat),
      four_bars(3, "Dawn", :pad, dawn, octave: -1),
      four_bars(4, "House piano", :piano, piano),
      four_bars(5, "Ripple", :pluck, ripple),
      four_bars(6, "Glint", :bell, glint),
      four_bars(7, "Hands up", :lead, hands_up),
    ],
    rivals: [(6, 7)],
    crowned: 7,
  }
}

fn blank() -> Song {
  Song {
    title: "Untitled",
    curve: Career.radio_staple.curve(),
    loops: [
      beat(0, "Drums"),
      four_bars(1, "Bass", :round_bass, ""),
      four_bars(2, "Chords", :pad, ""),
      four_bars(3, "Hook", :lead, ""),
    ],
    crowned: 3,
  }
}
