// Tells an arrangement's story, as a chart column would.
import ./arrangement { Arrangement }
import ./curve { chart_position }
import ./loops { Loop, Slot, steps_per_beat }
import ./marks { MarkKind }
import ./mixes { Mix }
import ./ruling { Reason }
import ./song { Song }

pub fn place(level: Int) -> Text {
  if level == 0 { "off the chart" } else { "at No. {chart_position(level)}" }
}

pub fn career(song: Song, track: Arrangement) -> Text {
  sections = track.sections
  if not song.loops.any(part => part.has_notes()) {
    return "Nothing to chart yet. Give a loop some notes."
  }

  miss = sections.sum(section => (section.level - section.phrase.wish).abs())
  average = (F64(miss) / F64(sections.size)).to_fixed(1)
  top = sections[track.peak].level
  "Starts {place(sections[0].level)} and peaks {if top == 0 { "in silence" } else { place(top) }} "
    + "in week {track.peak + 1} of {sections.size}. On average it's {average} places from your line."
}

// Such as "Week 2: up 16 to No. 55".
pub fn headline(track: Arrangement, week: Size) -> Text {
  "Week {week + 1}: {movement(track, week)}"
}

// Who enters and leaves in a week, such as "In: Chorus. Out: Verse."
pub fn news(song: Song, track: Arrangement, week: Size) -> Text {
  now = track.sections[week].mix
  before = if week == 0 { Mix.silence() } else { track.sections[week - 1].mix }
  var items = List<Text>()
  if newcomers(song, before, now) is some(names) { items.push("In: {names}.") }
  if newcomers(song, now, before) is some(names) { items.push("Out: {names}.") }
  if track.has_fill(week) { items.push("Here comes a fill!") }
  items.join(" ")
}

fn movement(track: Arrangement, week: Size) -> Text {
  level = track.sections[week].level
  last_level = if week == 0 { 0 } else { track.sections[week - 1].level }
  if level == 0 { return place(level) }
  if last_level == 0 { return "new entry {place(level)}" }
  if level == last_level { return "holding {place(level)}" }
  direction = if level > last_level { "up" } else { "down" }
  "{direction} {(level - last_level).abs()} to No. {chart_position(level)}"
}

fn newcomers(song: Song, from: Mix, to: Mix) -> Text? {
  parts = song.loops.filter(part => to.has(part.slot) and not from.has(part.slot))
  if parts.is_empty() { none } else { parts.map(part => part.name).join(", ") }
}

// How long some steps take to play, such as "2:08".
pub fn clock(song: Song, steps: Int) -> Text {
  seconds = steps * 60 / (song.tempo * steps_per_beat)
  "{seconds / 60}:{(seconds % 60).zero_pad(2)}"
}

// The weeks that a loop plays in, such as "weeks 1, 2, 5".
pub fn appearances(track: Arrangement, part: Loop) -> Text {
  var weeks = List<Text>()
  for week, section in track.sections {
    if section.mix.has(part.slot) { weeks.push("{week + 1}") }
  }

  match weeks.size {
    0 => "no week"
    1 => "week {weeks[0]}"
    else => "weeks {weeks.join(", ")}"
  }
}

// Why a hook is shown as waiting for the peak.
pub type Wait = crowned | ticked | same_tune

// Two empty hooks have the same tune, but that's nothing to show.
pub fn wait_of(song: Song, part: Loop) -> Wait? {
  if song.crowned == part.slot { return :crowned }
  if song.ticked.has(part.slot) { return :ticked }
  if part.has_notes() and song.is_held_back(part) { :same_tune } else { none }
}

// A loop's role and the limits on it, such as "Hook. Saved for the peak. Never plays with Verse."
pub fn terms(song: Song, part: Loop) -> Text {
  rivals =
    song.loops.filter(other => song.are_rivals(part.slot, other.slot)).map(other => other.name)
  var text = "{part.role().label}."
  match wait_of(song, part) {
    some(:crowned) => text.add(" Saved for the peak.")
    some(:ticked) => text.add(" It waits for the peak.")
    some(:same_tune) => text.add(" It has the saved hook's tune, so it waits for the peak too.")
    none => {}
  }

  if not rivals.is_empty() { text.add(" Never plays with {rivals.join(" or ")}.") }
  text
}

// Such as "Bass, week 3: kept out." `reason` is why the mark is set aside, if it is.
pub fn marking(song: Song, slot: Slot, week: Size, kind: MarkKind?, reason: Reason?) -> Text {
  state = match kind {
    some(:pinned) => "pinned"
    some(:kept_out) => "kept out"
    none => "no mark"
  }

  text = "{name_of(song, slot)}, week {week + 1}: {state}"
  if reason is some(why) { "{text}, but set aside. {excuse(song, why)}" } else { "{text}." }
}

fn excuse(song: Song, reason: Reason) -> Text {
  match reason {
    :no_notes => "It has no notes."
    :has_to_wait => "It has to wait for the peak."
    :is_crowned => "The crowned hook always plays at the peak."
    :crowned_rival(rival) => "Its rival, {name_of(song, rival)}, is crowned and plays at the peak."
    :newer_rival(rival) => "Its rival, {name_of(song, rival)}, has a newer pin."
  }
}

// Only a saved song that was edited by hand can mark a loop that isn't there.
fn name_of(song: Song, slot: Slot) -> Text { song.find(slot)?.name else "A missing loop" }
