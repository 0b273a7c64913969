test length {
  46, :run     => "50 milliseconds"
  54, :run     => "50 milliseconds"
  55, :run     => "60 milliseconds"
  459, :run    => "460 milliseconds"
  460, :run    => "a beat"
  660, :run    => "a beat"
  661, :run    => "660 milliseconds"
  380, :sprint => "a beat"
  539, :jog    => "540 milliseconds"
}
