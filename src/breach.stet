// The promises that an allocator can break, and how each is explained to its author.

import ./blocks { Block }
import ./region { Access, MisstepKind }
import ./submission { Call }

// An Int here is the address that was returned, and a Block is the live one that was hit.
pub type Violation =
  | block_outside(Int)
  | misaligned(Int)
  | overlap(Int, Block)
  | damage(Access, Block)
  | access_outside(Access)
  | too_many_accesses(Size)
  | panicked

  // The call caught a misstep's failure and then never returned, so the details were lost.
  | hidden(MisstepKind)

  // A resize's answer, and the offset of the lowest byte that it should have kept and didn't.
  | changed_contents(Int?, Size)

  // The submission's own heap check answered no.
  | unsound_heap

// The name of the promise that was broken.
pub fn Violation.promise(self) -> Str uses nothing {
  match self {
    :block_outside(_) => "Blocks lie inside the region"
    :misaligned(_) => "Blocks are aligned as requested"
    :overlap(_, _) => "Live blocks never overlap"
    :damage(_, _) | :hidden(:on_live_block) => "Live blocks are left alone"
    :access_outside(_) | :hidden(:outside) => "Accesses stay inside the region"
    :too_many_accesses(_) | :hidden(:too_many_accesses) | :panicked => "Every call returns"
    :changed_contents(_, _) => "A resized block keeps its contents"
    :unsound_heap => "The heap check passes"
  }
}

Violation is Shown {
  fn text(self) -> Text {
    match self {
      :block_outside(address) => "returned {address}, where the block doesn't fit in the region"
      :misaligned(address) => "returned {address}, which isn't a multiple of the alignment"
      :overlap(address, block) => "returned {address}, which overlaps {block}"
      :damage(access, block) => "{describe(access)}, damaging {block}"
      :access_outside(access) => "{describe(access)}, which isn't all inside the region"
      :too_many_accesses(limit) => "was still running after {limit} accesses"
        + " (max_accesses_per_call). It's either stuck, as when a list leads back to itself, or"
        + " too slow"
      :panicked => "panicked"
      :hidden(kind) => "{describe_kind(kind)}, caught the refusal, and never returned."
        + " Pass the refusal on to see the details"
      :changed_contents(answer, offset) => {
        outcome: Text = if answer is some(address) { "returned {address}" } else { "refused" }
        "{outcome}, and byte {offset} of the block has changed"
      }
      :unsound_heap => "found a problem"
    }
  }
}

fn describe(access: Access) -> Text {
  verb = if access.is_write { "wrote" } else { "read" }
  "{verb} {access.width.with_noun("byte", "bytes")} at {access.address}"
}

fn describe_kind(kind: MisstepKind) -> Str {
  match kind {
    :outside => "read or wrote outside the region"
    :on_live_block => "wrote to a live block"
    :too_many_accesses => "made too many accesses (max_accesses_per_call)"
  }
}

// A violation, and the call that made it. Calls are numbered from set_up, which is 0.
pub data Breach {
  call_number: Int,
  call: Call,
  violation: Violation,

  // The call itself kept its promises, and this came from the heap check after it.
  is_in_check: Bool = false,
}

Breach is Shown {
  fn text(self) -> Text {
    subject = if @is_in_check { "The check after call" } else { "Call" }
    "{subject} {@call_number}, {@call}, {@violation}"
  }
}
