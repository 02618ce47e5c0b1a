// Proposes the days of a swap, and then simplifies them. No score here is trusted, since `suggest`
// counts the contradictions itself.
part of swaps

// A marker can be misread once, or on every visit for a while. So this swaps whichever run of
// visits helps most, for as long as one helps, and then looks for a simpler way to do as well.
fn Pair.propose_days(self, before: Size) -> List<Int> {
  claim are_shared(result, @first, @second)

  candidates = @swappable_days()
  if before == 0 or candidates.is_empty() { return [] }

  var found = @best_choice(:run, candidates, :no_swap(before)) else return []
  while found.score.contradictions > 0 {
    to_beat = Target.no_swap(found.score.contradictions)
    run = @swapped(found.days).best_choice(:run, candidates, to_beat) else break
    days = candidates.filter(day => found.days.has(day) != run.days.has(day))
    found = Choice { days, score: run.score }
  }

  simplest = @simplified(found, candidates)
  candidates.filter(day => simplest.days.has(day))
}

// The days on which both nests were visited, and their notes differ.
fn Pair.swappable_days(self) -> List<Int> {
  claim are_shared(result, @first, @second)

  var days = @first.map(visit => Int(visit.day)).sorted()
  days.dedup()
  prove days.strictly_sorted((earlier, later) => earlier < later)
  prove every day in days { @first.any(visit => visit.day == day) }
  days.filter(
    day => @second.any(visit => visit.day == day) and seen(@first, day) != seen(@second, day)
  )
}

fn seen(visits: [Visit], day: Int) -> List<Visit> {
  visits.filter(visit => visit.day == day).map(visit => Visit { ..visit, line: 0 })
}

// Simplifying

// Swapping all the other days only exchanges the two nests' whole stories, so it tends to score the
// same. The run that helps most may thus be the good visits between two mix-ups.
fn Pair.simplified(self, found: Choice, candidates: [Int]) -> Choice {
  needed = @without_needless_days(found)
  if needed.days.size <= 1 { return needed }

  others = candidates.filter(day => not needed.days.has(day))
  if @swapped(others).score_below(needed.score.contradictions + 1) is some(score) {
    mirror = @without_needless_days(Choice { days: others, score })
    if needed.is_beaten_by(mirror.score, mirror.days.size) {
      return @simplified(mirror, candidates)
    }
  }

  // This search is slower than the one for runs, so it's kept for the few swaps that it may
  // shorten.
  if needed.days.size <= 2 { return needed }
  @best_choice(:two_days, candidates, :choice(needed)) else needed
}

// A run may pass over days that make no difference, and nobody should be sent to check those.
fn Pair.without_needless_days(self, choice: Choice) -> Choice {
  var best = choice
  for day in choice.days {
    // Up to a day when the two nests were alike, the days may only be needless all together.
    for since in [day, choice.days[0]] {
      fewer = best.days.filter(other => not (since <= other <= day))
      score = @swapped(fewer).score_below(best.score.contradictions + 1) else continue
      if score <= best.score { best = Choice { days: fewer, score } }
    }
  }

  // A day may only have been needed because of a later one that's now gone.
  if best.days.size < choice.days.size { @without_needless_days(best) } else { best }
}
