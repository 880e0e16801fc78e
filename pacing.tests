fn jobs_with(refresh_times: [RefreshTime?]) -> List<Job> {
  List.filled_by(refresh_times.size, position => Job {
    position,
    refresh: refresh_times[position],
    age: 0,
  })
}

test "the unsigned come first, then the earliest refresh time, and ties go by position" {
  var jobs = jobs_with([61, none, max_span, 60, -max_span, 61, none])
  if each(true, false) { jobs.reverse() }
  put_in_order(edit jobs)
  expect jobs.map(job => job.position) == [1, 6, 4, 3, 0, 5, 2]
}

test "a job waits for the last minute that starts by its refresh time" {
  expect reserve_times(jobs_with([0, 59, 60, 119, 120]), 10) == [0, 0, 60, 60, 120]
  expect reserve_times(jobs_with([max_span]), 1) == [2_147_483_640]
}

test "a crowded minute spills earlier, and pushes the jobs before it too" {
  expect reserve_times(jobs_with([200, 550, 600, 600, 600, 600]), 2)
    == [180, 480, 540, 540, 600, 600]
}

test "unsigned and overdue jobs are signed without a pause" {
  expect reserve_times(jobs_with([none, none, none, -5, 119, 900]), 2) == [0, 0, 60, 60, 120, 900]
}

test "a job that can't be on time keeps those before it from waiting" {
  expect reserve_times(jobs_with([130, 130, 130, 130, 600]), 1) == [0, 60, 120, 180, 600]
}

test "the greatest limit leaves room for everything" {
  expect reserve_times(jobs_with([none, none, 600, 600]), 0xffff_ffff) == [0, 0, 600, 600]
}

// Minute 35,791,394 is the last one that starts less than 2^31 seconds from now.
test can_fit {
  0, 1                 => true
  35_791_395, 1        => true
  35_791_396, 1        => false
  71_582_790, 2        => true
  71_582_791, 2        => false
  1 << 56, 1           => false
  1 << 56, 0xffff_ffff => true
}
