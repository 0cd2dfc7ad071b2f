// Checks that the vector instructions which compare a resized block's contents find one wrong bit.

import allocgrade { Options, Region, Submission }
import /demo/bump

fn flips_a_bit(
  edit region: Region,
  address: Int,
  _old: Int,
  _new: Int,
  _alignment: Int,
  at: Int,
) -> Int? {
  region.store8(address + at, region.load8(address + at) ^ 1)
  address
}

pub fn check() {
  for at in 0..1000 by 37 {
    flipper = Submission { ..bump.submission(), resize: flips_a_bit(_, _, _, _, _, at) }
    :failed(failure) = allocgrade.grade(flipper, Options { requests: 1, resizing: true })
      else panic("a changed byte was missed")
    if failure.breach.violation != :changed_contents(2008, at) { panic("the wrong byte was named") }
  }
}
