// The workloads, written plainly. The real ones have to make just the same calls.

import random { Rng }
import ./referee { Referee }
import ./score { Counts }
import ./submission { Request }
import ./workloads { Workload }

pub fn run(workload: Workload, edit referee: Referee, seed: Int, requests: Size) -> Counts {
  var rng = random.stream(seed, Int(workload))
  size = referee.region_size()
  match workload {
    :small_blocks => churn(edit referee, edit rng, requests, size / 256, small_request)
    :mixed_blocks => churn(edit referee, edit rng, requests, size / 4096, mixed_request)
    :shifting_sizes => shift_sizes(edit referee, edit rng, requests, size / 1024)
    :growing_blocks => grow_blocks(edit referee, edit rng, requests, size / 2048)
  }

  referee.finish()
}

fn small_request(edit rng: Rng) -> Request { Request { size: rng.between(1, 128), alignment: 8 } }

fn mixed_request(edit rng: Rng) -> Request {
  least = 1 << rng.between(3, 11)
  Request { size: least + rng.below(least), alignment: 1 << rng.between(0, 8) }
}

fn churn(
  edit referee: Referee,
  edit rng: Rng,
  requests: Size,
  slots: Size,
  next_request: fn(edit Rng) -> Request,
) {
  for _ in 0..requests {
    slot = rng.below(slots)
    referee.free(slot)
    _ = referee.allocate(slot, next_request(edit rng))
  }
}

fn shift_sizes(edit referee: Referee, edit rng: Rng, requests: Size, slots: Size) {
  least_sizes = [32, 64, 128, 256]
  run_lengths = [1, 8, 3]

  var requests_left = requests, round = 0
  while requests_left > 0 {
    least = least_sizes[round % least_sizes.size]
    for slot in 0..slots {
      if requests_left > 0 and referee.is_empty(slot) {
        _ = referee.allocate(slot, Request { size: least + rng.below(least / 2), alignment: 8 })
        requests_left -= 1
      }
    }

    run_length = run_lengths[round % run_lengths.size]
    free_alternate_runs(edit referee, run_length, offset: rng.below(2 * run_length))
    round += 1
  }
}

fn free_alternate_runs(edit referee: Referee, run_length: Size, offset: Size) {
  layout = referee.layout().sorted_by(held => held.block.address)
  for position, held in layout {
    if (position + offset) / run_length % 2 == 0 { referee.free(held.slot) }
  }
}

fn grow_blocks(edit referee: Referee, edit rng: Rng, requests: Size, slots: Size) {
  var served = Map<Int, Request>()
  for _ in 0..requests {
    slot = rng.below(slots)
    fresh = Request { size: rng.between(16, 128), alignment: [8, 16, 32, 64][rng.below(4)] }
    growth: Int? = if rng.between(1, 4) <= 3 { rng.between(1, 192) } else { none }
    if served.get(slot) is some(last) and last.size > 2048 {
      referee.free(slot)
      _ = served.swap_remove(slot)
    }

    if served.get(slot) is some(last) {
      size = if growth is some(more) { last.size + more } else { max(16, last.size / 2) }
      request = Request { ..last, size }
      if referee.resize(slot, request) is not none { served[slot] = request }
    } else if referee.allocate(slot, fresh) is not none {
      served[slot] = fresh
    }
  }
}
