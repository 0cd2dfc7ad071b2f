import ./plain_workloads
import ./referee { Conditions }
import ./samples
import ./submission { Submission }

const region_size = 1 << 16
const lenient = Conditions { region_size, max_accesses_per_call: 1 << 20 }

fn counts_for(submission: Submission, workload: Workload, seed: Int, requests: Size) -> Counts {
  var referee = Referee.start(submission, lenient)
  counts = run(workload, edit referee, seed, requests)
  expect referee.layout().is_empty()
  counts
}

test "a workload makes just the requests that it's told to, whether or not they're served" {
  requests = each(0, 1, 64, 500)
  submission =
    each(samples.refuser(), samples.bump(), samples.first_fit(), samples.moving(samples.bump()))
  expect counts_for(submission, each(Workload.all), 1, requests).requests == requests
}

test "an allocator with every technique has room for every request" {
  counts = counts_for(samples.moving(samples.first_fit()), each(Workload.all), each(1, 2), 2000)
  expect counts.served == 2000 and counts.served_bytes == counts.requested_bytes
  expect region_size / 8 < counts.peak_live_bytes < region_size / 2
}

test "no placement is a breach" (salt: u32, seed: Int, workload: Workload) {
  expect counts_for(samples.moving(samples.scattered(salt)), workload, seed, 200) succeeds
}

fn agrees_with_plain(
  submission: Submission,
  workload: Workload,
  seed: Int,
  size: Int,
  requests: Size,
) -> Bool {
  var fast = Referee.start(submission, Conditions { ..lenient, region_size: size })
  var plain = Referee.start(submission, Conditions { ..lenient, region_size: size })
  run(workload, edit fast, seed, requests)
    == plain_workloads.run(workload, edit plain, seed, requests)
}

// The bump allocator fills the region, so it has refusals too.
test "a run agrees with the plain one, wherever its last batch ends" {
  requests = each(1, batch_size - 1, batch_size, batch_size + 1, 3 * batch_size + 7)
  submission = samples.moving(each(samples.bump(), samples.first_fit()))
  expect agrees_with_plain(submission, each(Workload.all), 1, region_size, requests)
}

type FewRequests = Int where 0 <= it <= 400

test "a run agrees with the plain one, for any seed, size and placement" (
  workload: Workload,
  seed: Int,
  extra_bytes: u16,
  requests: FewRequests,
  salt: u32,
) {
  expect agrees_with_plain(
    samples.moving(samples.scattered(salt)),
    workload,
    seed,
    region_size + extra_bytes,
    requests,
  )
}

test "the seed picks the requests" {
  workload = each(Workload.all)
  counts = counts_for(samples.first_fit(), workload, 1, 200)
  expect counts_for(samples.first_fit(), workload, 1, 200) == counts
  expect counts_for(samples.first_fit(), workload, 2, 200) != counts
}

test "blocks are freed by where they are, and not by when they were made" {
  var referee = Referee.start(samples.scattered(7), lenient)
  for slot in 0..8 {
    _ = referee.allocate(slot, Request { size: 16, alignment: 8 })
  }

  before = referee.layout()
  expect before.is_sorted_by(held => held.block.address)
  expect not before.is_sorted_by(held => held.slot)

  free_alternate_runs(edit referee, 3, offset: 1)
  expect referee.layout() == [before[2], before[3], before[4]]
}
