// Searches for the smallest body that keeps a tolerance. `smallest` lists all that's tried.
//
// Corrections can make any base keep it, so the search only has to weigh sizes. The best body so
// far cuts short all that comes after it, so what's quick or likely comes first. That goes for the
// survey's scalings too.
import ./accuracy { Limit }
import ./archive { EncodedBody }
import ./contest { Contest }
import ./passes { Pass, Report }
import ./summary { Summary }
import ./survey { Survey }
import ./sweep { Sweep }
import ./tolerance { Tolerance }

// Returns none unless it finds a body that's smaller than the plain one. `known` is a train to try.
pub fn smallest(
  original: Sweep,
  summary: Summary,
  given: Tolerance,
  limit: Limit?,
  known: EncodedBody?,
) -> EncodedBody? {
  survey = Survey.of(original, summary, given, limit)
  var contest = Contest(survey), reports = List<Report>(), waiting = copy survey.scalings

  // 1. The train that's already made, which only needs correcting.
  if known is some(train) { _ = contest.consider(train, survey.blanks(:linear), []) }

  if survey.markers is not none {
    // 2. The table with its markers in. They cost least in the train, if they're in a block and not
    // too large for its floats. Where that isn't so, this is slow until there's a small body to
    // beat, so it's only a trial. A scaling that gives up waits for step 4.
    waiting.clear()
    for scaled_by in survey.scalings {
      report = Pass { scaled_by, is_trial: true }.run(survey, edit contest)
      if report.gave_up { waiting.push(scaled_by) }
      reports.push(report)
    }

    // 3. The table without its markers, which are then corrected. That suits the other kinds.
    for scaled_by in survey.scalings {
      reports.push(Pass { scaled_by, markers: :dropped }.run(survey, edit contest))
    }
  }

  // 4. The whole table, in each scaling that it hasn't yet been fully tried in.
  for scaled_by in waiting { reports.push(Pass { scaled_by }.run(survey, edit contest)) }

  // 5. The table without its spikes. Finding them is slow, so it's only in the best scaling so far.
  sparse = Pass { scaled_by: contest.winner, markers: :dropped_if_too_large, spikes: :sparse }
  reports.push(sparse.run(survey, edit contest))

  // 6. A second look for spikes, with a lower bar. Crowded ones can make the wrong scaling win, so
  // they're sought in the likeliest.
  if is_worth_second_look(reports, contest.size, original.values.size) {
    crowded = Pass { ..sparse, scaled_by: survey.scalings[0], spikes: :crowded }
    _ = crowded.run(survey, edit contest)
  }

  contest.best
}

// The latest pass that filled holes has to have seen signs of crowded spikes. That's step 5, unless
// it was skipped. And the best body has to take over half a bit an entry, since correcting one
// spike in 200 can take about that much anyway.
fn is_worth_second_look(reports: [Report], best_size: Int, entry_count: Size) -> Bool {
  is_suspected = reports.filter_map(report => report.may_be_crowded).last() else false
  is_suspected and 16 * best_size > entry_count
}
