// Traces a note back to the panes and the air that drew its spoonful out.
import ./diary { Diary }
import ./hours { Second }
import ./notes { Note, spoonful }
import ./room { Spot }
import ./sweat { Source }

pub data Share { source: Source, percent: Int }

pub data Cause {
  note: Note,
  // When the spoonful began to leave, which is at the jar's previous note, or at dawn.
  began: Second,
  // The largest comes first.
  shares: List<Share>,
}

pub fn of(diary: Diary, note: Note) -> Cause {
  claim result.shares.sum(share => share.percent) == 100
  claim result.note == note
  claim every share in result.shares { share.percent <= result.shares[0].percent }

  // The spoonful is spelled out, so that a slip in `notes.spoonful` breaks these claims.
  spec gone_before = (note.number - 1) * 5_000
  claim if gone_before == 0 { result.began == 0 }
  claim if 0 < gone_before <= diary.lost(hours.dusk) {
    result.began > 0 and diary.lost(result.began - 1) < gone_before <= diary.lost(result.began)
  }

  // A note is never put down to a pane that didn't light its jar, or to a door that was shut.
  claim every share in result.shares { drew(share.source, diary, result.began, note.second) }

  began = notes.numbered(diary, note.number - 1)?.second else 0
  Cause { note, began, shares: as_percentages(weigh_sources(diary, note, began)) }
}

// The source drew on the jar in one of the minutes that these two seconds span.
spec fn drew(source: Source, diary: Diary, from: Second, to: Second) -> Bool {
  any minute in 0..hours.minutes_to_dusk {
    from <= minute * 60 + 60
      and minute * 60 < to
      and any draw in sweat.draws(diary.jar, diary.places[minute], minute) { draw.source == source }
  }
}

pub fn Cause.chief_source(self) -> Source { @shares[0].source }

// Where the jar stood when the chief source last drew on this spoonful.
pub fn Cause.spot(self, diary: Diary) -> Spot {
  var minute = @note.minute()
  loop {
    place = diary.places[minute]
    draws = sweat.draws(diary.jar, place, minute)
    if draws.any(draw => draw.source == @chief_source()) { return place.spot }
    minute -= 1
  }
}

// The proportions in which the sources drew the spoonful. A minute at either end is shared with the
// next spoonful or the last, so only its own part counts.
fn weigh_sources(diary: Diary, note: Note, began: Second) -> List<(Source, Int)> {
  claim every entry in result { drew(entry.0, diary, began, note.second) }

  (start, end) = ((note.number - 1) * spoonful, note.number * spoonful)
  (first, last) = (max(began - 1, 0) / 60, note.minute())

  // Only those two minutes are split, so at this scale every division below is exact.
  scale = diary.lost_in(first) * diary.lost_in(last)
  var weights = Map<Source, Int>()
  for minute in first..note.second.ceil_div(60) {
    invariant every source, _ in weights { drew(source, diary, began, note.second) }

    (before, after) = (diary.losses[minute], diary.losses[minute + 1])
    own_part = min(after, end) - max(before, start)
    for draw in sweat.draws(diary.jar, diary.places[minute], minute) {
      invariant every source, _ in weights { drew(source, diary, began, note.second) }

      weights.get_or_insert(draw.source, 0) += scale * own_part * draw.water / (after - before)
    }
  }

  weights.map((source, weight) => (source, weight))
}

// A source whose share rounds to nothing is left out.
fn as_percentages(weights: [(Source, Int)]) -> List<Share> {
  require weights.sum(entry => entry.1) > 0
  claim result.sum(share => share.percent) == 100
  claim every share in result { share.percent <= result[0].percent }

  spec total = weights.sum(entry => entry.1)
  claim every share in result {
    any entry in weights {
      entry.0 == share.source and (100 * entry.1 - share.percent * total).abs() < total
    }
  }

  // Rounding never gives the note to a source that drew less than another.
  claim any chief in weights {
    chief.0 == result[0].source and every entry in weights { entry.1 <= chief.1 }
  }

  ranked = weights.sorted_by(entry => -entry.1)
  percents = apportion(ranked.map(entry => entry.1))
  shares = List.filled_by(ranked.size, at => Share { source: ranked[at].0, percent: percents[at] })

  // Ranking keeps every weight, so each share is still near one of those that were given.
  prove ranked.map(entry => entry.1).sum() == total
  prove every at, share in shares {
    ranked[at].0 == share.source and (100 * ranked[at].1 - share.percent * total).abs() < total
  }

  prove every entry in ranked { weights.has(entry) }
  prove every share in shares {
    any entry in weights {
      entry.0 == share.source and (100 * entry.1 - share.percent * total).abs() < total
    }
  }

  // Leaving out the empty shares changes neither the sum nor which comes first.
  prove shares.map(share => share.percent) == percents
  prove shares.sum(share => share.percent) == 100
  prove percents[0] > 0
  prove every entry in weights { entry.1 <= ranked[0].1 }
  prove shares.filter(share => share.percent != 0)[0] == shares[0]
  shares.filter(share => share.percent != 0)
}

// Rounds each share down, and gives the hundredths that are left to those that lost most by it.
fn apportion(weights: [Int]) -> List<Int> {
  proved require weights.sum() > 0 and every weight in weights { weight <= weights[0] }
  claim result.size == weights.size and result.sum() == 100
  claim every at, percent in result {
    (100 * weights[at] - percent * weights.sum()).abs() < weights.sum() and percent <= result[0]
  }

  whole = weights.sum()
  var percents = List<Int>(), owed = List<Int>()
  for at, weight in weights {
    invariant percents.sum() * whole + owed.sum() == 100 * weights[..at].sum()

    percents.push((100 * weight).floor_div(whole))
    owed.push((100 * weight).floor_mod(whole))
  }

  while percents.sum() < 100 {
    invariant percents.size == weights.size and owed.size == weights.size
    invariant percents.sum() <= 100 and owed.sum() == (100 - percents.sum()) * whole
    invariant every at, debt in owed {
      debt == 100 * weights[at] - percents[at] * whole and -whole < debt < whole
    }

    invariant every percent in percents { percent <= percents[0] }

    most = owed.max() else panic("there are no weights")
    neediest = owed.find(most) else panic("the largest isn't there")
    percents[neediest] += 1
    owed[neediest] -= whole
  }

  percents
}
