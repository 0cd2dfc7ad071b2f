import ./region { Region }
import ./samples { Skills }
import ./submission { Submission }

fn findings(submission: Submission, region_size: Int = 1 << 16) -> List<Finding> {
  Technique.all.map(technique => {
    var referee = Referee.start(submission, region_size, 1 << 20)
    probe(technique, edit referee)
  })
}

fn evidence(submission: Submission) -> List<Evidence> {
  findings(submission).map(finding => finding.evidence())
}

fn shown_if(has_it: Bool) -> Evidence {
  if has_it { :shown } else { :missing }
}

test "each technique is found missing just when it's switched off" {
  skills = Skills {
    splits: each(false, true),
    merges_lower: each(false, true),
    merges_higher: each(false, true),
  }

  expect evidence(samples.first_fit(skills)) == [
    :shown,
    shown_if(skills.splits),
    shown_if(skills.merges_lower),
    shown_if(skills.merges_higher),
  ]
}

test "a bump allocator uses no holes" {
  expect findings(samples.bump()).map(finding => (finding.holes, finding.holes_used))
    == [(32, 0), (32, 0), (12, 0), (12, 0)]
}

test "a buddy allocator has every technique, despite its padding" {
  expect evidence(samples.buddy()).all(found => found is :shown)
}

test "random placement hides no technique" (salt: u32) {
  expect evidence(samples.scattered(salt)).all(found => found is :shown)
}

fn padded(edit region: Region, size: Int, alignment: Int, inner: Submission) -> Int? {
  inner.allocate(edit region, size.round_up(3000), alignment)
}

test "padding isn't mistaken for merging" {
  inner = samples.first_fit(Skills { merges_lower: false, merges_higher: false })
  expect evidence(Submission { ..inner, allocate: padded(_, _, _, inner) })
    == [:shown, :missing, :missing, :missing]
}

test "nothing is said of an allocator that serves nothing" {
  expect evidence(samples.refuser()).all(found => found is :untested)
}

test "a larger region gets larger blocks, and no more of them" {
  expect findings(samples.bump(), 3 << 20)[0].holes == 523
}

test "half of the holes is enough" {
  expect Finding { technique: :reuse, holes: 10, holes_used: 5 }.evidence() is :shown
  expect Finding { technique: :reuse, holes: 11, holes_used: 5 }.evidence() is :missing
}
