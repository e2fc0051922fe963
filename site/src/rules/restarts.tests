import ./loops { Note }
import ./samples { quintet }

test "a week carries on if one of its loops is renamed, rewritten or given another sound" {
  song = quintet([30, 96])
  pad = copy song.loops[2]
  notes = [Note { row: 0, step: 4, length: 8 }]
  (part, restart) = each<(Loop, Size?)>(
    (Loop { ..pad, name: "Haze" }, none),
    (Loop { ..pad, notes }, none),
    (Loop { ..pad, instrument: :piano }, none),
    (Loop { ..pad, name: "Haze", notes }, some(4)),
  )

  var edited = copy song
  edited.put(part)
  expect restart_for(Score.of(song), Score.of(edited), 6) == restart
}
