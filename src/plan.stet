// Divides a job into its first pieces.
import ./job { Job }

// Returns the cuts, in order, that divide the job into about `piece_count` pieces of equal work.
// No piece crosses from one film into the next.
pub fn first_cuts(job: Job, piece_count: Size) -> List<Size> {
  require piece_count > 0
  claim every cut in result { job.cuts.has(cut) }

  target = max(job.work / piece_count, 1us)
  var cuts = List<Size>()
  for film in job.films {
    var start = film.span.start
    if start > 0 { cuts.push(start) }
    film_end = job.work_before(film.span.end)
    loop {
      work_left = film_end - job.work_before(start)
      pieces_left = (work_left + target / 2) / target
      if pieces_left < 2 { break }
      ideal = job.frames_within(job.work_before(start) + work_left / pieces_left)
      start = job.cut_between(max(start, ideal - 1), film.span.end) else break
      cuts.push(start)
    }
  }

  cuts
}
