// The song that's being worked on.
import storage
import ./rules/arrangement { arrange }
import ./rules/kits { Kit }
import ./rules/song { Song }

live saved = storage.slot("song", Kit.synth_pop.song())

pub live song: Song = @saved.value
pub live track = arrange(@song)
