// The gap in beats and the cue after each verdict.
fn follow(verdicts: [Verdict], is_on_quay: Bool = false) -> List<(Int, Cue)> {
  var lead = Lead {}, story = List<(Int, Cue)>()
  for verdict in verdicts {
    (next, cue) = lead.after(verdict, is_on_quay)
    lead = next
    story.push((lead.gap.beats, cue))
  }

  story
}

test "running well closes from two bars to one, and then to a beat" {
  expect follow([:strong; 6]) == [
    (8, :gaining), (4, :closer), (4, :gaining), (1, :closer), (1, :keeping_up), (1, :keeping_up),
  ]
}

test "the handle is caught on the quay" {
  expect follow([:strong; 6], is_on_quay: true)[4..] == [(1, :gaining), (1, :caught)]
}

test "stumbles give the ground back a notch at a time" {
  expect follow([:strong, :strong, :strong, :strong, :stumble, :stumble, :stumble, :stumble])[4..]
    == [(4, :further), (8, :further), (12, :further), (12, :trailing)]
}

test "a ragged phrase keeps a gain in hand, and a stumble loses it" {
  expect follow([:strong, :ragged, :strong]) == [(8, :gaining), (8, :ragged), (4, :closer)]
  expect follow([:strong, :stumble, :strong, :strong])
    == [(8, :gaining), (12, :further), (12, :gaining), (8, :closer)]
}
