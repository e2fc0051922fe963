// The arranger's taste. It proposes a mix for each week, by finding the path through the song
// that costs least. Nothing here is trusted to keep the rules, which arrangement.stet does.
import ./curve
import ./instruments { Role }
import ./meter { Meter }
import ./mixes { Mix, Place }
import ./phrases
import ./ruling { Ruling }
import ./song { Song }

// Only this many of the mixes that suit a week best are tried in it, so that the search can
// keep up with the pen.
const shortlist_size = 16

// Missing a wish by n places costs n squared, and the other costs are set against that.
const upstaging_cost = 100_000
const wrong_way_cost = 120

// `cost` is what it costs to play the mix, whatever comes before or after it.
data Candidate { mix: Mix, level: Int, cost: Int }

// The cheapest way to reach a candidate. `previous` is an index into the week before's routes.
data Route { last: Candidate, cost: Int, previous: Size = 0 }

pub fn propose(song: Song, meter: Meter, rulings: [Ruling]) -> List<Mix> {
  wishes = phrases.of(song).map(phrase => phrase.wish)
  peak = phrases.peak(song)

  // The peak chooses first. No other week should outdo it, and no earlier one should equal it.
  // That goes by the peak without its marks, so that thinning it out doesn't flatten the whole
  // song.
  at_peak = candidates(song, meter, :peak)
  top = shortlist(at_peak, Ruling {}, wishes[peak], curve.top_level)[0].level
  climax = shortlist(at_peak, rulings[peak], wishes[peak], curve.top_level)[0]
  earlier = candidates(song, meter, :before_peak)
  later = candidates(song, meter, :after_peak)
  shortlists = List.filled_by(wishes.size, week => match mixes.place_of(week, peak) {
    :before_peak => shortlist(earlier, rulings[week], wishes[week], top - 1)
    :peak => List.filled(1, climax)
    :after_peak => shortlist(later, rulings[week], wishes[week], top)
  })

  cheapest_path(shortlists, wishes)
}

fn candidates(song: Song, meter: Meter, place: Place) -> List<Candidate> {
  mixes.all_allowed(song, place).map(mix => {
    level = meter.level(mix)
    Candidate { mix, level, cost: imbalance(song, mix, level) + letdown(song, mix, level, place) }
  })
}

// Two mixes may have the same energy, though only one of them sounds like a band.
fn imbalance(song: Song, mix: Mix, level: Int) -> Int {
  playing = song.loops.filter_map(part => if mix.has(part.slot) { some(part.role()) } else { none })
  has_harmony = playing.has(:bass) or playing.has(:chords)
  missing = [Role.drums, Role.bass, Role.chords].count(role => not playing.has(role))

  // The louder the mix, the more it needs its whole rhythm section, and a tune on top.
  tuneless = if playing.has(:hook) { 0 } else { max(0, level - 45) }
  missing * max(0, level - 25) * 2 + tuneless + if has_harmony { 0 } else { 50 }
}

// Once the crowned hook has been heard, a big week would be a letdown without it.
fn letdown(song: Song, mix: Mix, level: Int, place: Place) -> Int {
  hook = song.peak_hook() else return 0
  if place == :after_peak and not mix.has(hook) { max(0, level - 70) * 6 } else { 0 }
}

// It has only silence if nothing may play.
fn shortlist(allowed: [Candidate], ruling: Ruling, wish: Int, ceiling: Int) -> List<Candidate> {
  var best = List<Candidate>()
  for candidate in allowed {
    if not ruling.allows(candidate.mix) { continue }
    miss = candidate.level - wish
    cost = candidate.cost + miss * miss + max(0, candidate.level - ceiling) * upstaging_cost
    rank = best.partition_point(other => other.cost <= cost)
    if rank < shortlist_size { best.insert(rank, Candidate { ..candidate, cost }) }
    if best.size > shortlist_size { best.pop() }
  }

  if best.is_empty() {
    best.push(Candidate { mix: Mix.silence(), level: 0, cost: 0 })
  }

  best
}

// A song is best when one or two things change at a time, and when it moves as the curve does.
fn move_cost(from: Candidate, to: Candidate, wished_rise: Int) -> Int {
  changes = from.mix.changes_to(to.mix)
  goes_wrong_way = wished_rise.abs() > 3 and (to.level - from.level) * wished_rise < 0
  churn = if changes == 0 { 12 } else { 4 * changes * changes }
  churn + if goes_wrong_way { wrong_way_cost } else { 0 }
}

// This is Viterbi's algorithm.
fn cheapest_path(shortlists: [List<Candidate>], wishes: [Int]) -> List<Mix> {
  var routes: List<List<Route>> = [
    shortlists[0].map(first => Route { last: first, cost: first.cost }),
  ]
  for week in 1..shortlists.size {
    wished_rise = wishes[week] - wishes[week - 1]
    routes.push(shortlists[week].map(next => cheapest_route(routes[week - 1], next, wished_rise)))
  }

  var route =
    routes[routes.size - 1].min_by(ending => ending.cost) else panic("no shortlist is empty")
  var path: List<Mix> = [route.last.mix]
  for week in reverse 0..routes.size - 1 {
    route = routes[week][route.previous]
    path.push(route.last.mix)
  }

  path.reversed()
}

fn cheapest_route(so_far: [Route], next: Candidate, wished_rise: Int) -> Route {
  var best = Route { last: next, cost: Int.max_value() }
  for previous, route in so_far {
    cost = route.cost + move_cost(route.last, next, wished_rise) + next.cost
    if cost < best.cost { best = Route { last: next, cost, previous } }
  }

  best
}
