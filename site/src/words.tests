import ./rules/runs { chase_after }

test "only a chase's second stumble at three bars points to R, whatever comes between" {
  misses = [3, 3, 0, 0, 3, 2, 3, 3]
  expect [2, 5, 7, 8].map(phrases => for_cue(chase_after(misses[..phrases]))) == [
    "Still three bars.",
    "Stumbled. Three bars.",
    "Escape, then R, to rehearse.",
    "Still three bars.",
  ]
}

test length {
  46, :run     => "50 milliseconds"
  54, :run     => "50 milliseconds"
  55, :run     => "60 milliseconds"
  459, :run    => "460 milliseconds"
  460, :run    => "a beat"
  660, :run    => "a beat"
  661, :run    => "660 milliseconds"
  380, :sprint => "a beat"
  539, :jog    => "540 milliseconds"
}
