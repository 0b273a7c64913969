// Each reading is how far the music's clock and the page's have gone since the sound was asked for.
fn looks(readings: [(Int, Int)]) -> List<Sound> {
  var watch = Watch(Clocks { sent: 5000, latency: 40, page_time: 0 })
  readings.map(((sent, page_time)) => watch.look(Clocks {
    sent: 5000 + sent,
    latency: 40,
    page_time,
  }))
}

test "a clock that moves in jumps, or a page that stalls for a minute, is no cut" {
  expect looks([(200, 200), (200, 290), (300, 300), (60_300, 60_350)]) == [Sound.playing; 4]
}

test "a clock that stands for half a second is a cut, even if it has moved on by the next look" {
  expect looks([(200, 200), (200, 699), (200, 700)]) == [:playing, :in_doubt, :cut]
  expect looks([(200, 200), (1200, 1700)]) == [:playing, :cut]
}

test "a device that takes a little sound, and then waits, is still starting" {
  expect looks([(20, 20), (20, 2000), (200, 2200), (220, 2220)])
    == [:playing, :in_doubt, :in_doubt, :playing]
  expect looks([(20, 2000), (20, 3020)]) == [:in_doubt, :cut]
}
