// Measures the delay that the browser doesn't know about, from taps along with a steady knock.
import ./hearing { ExtraDelay }

pub const knocks = 12

// The first few knocks are for finding the beat.
const practice_knocks = 3
const spacing_ms = 800

// A tap belongs to a knock from this long before it, since delay makes taps late and not early.
const early_ms = 200
const agreement_ms = 50
const taps_to_agree = 5

// `lags` has how late the first tap was, for each knock that has had one. A knock whose taps
// disagree is `muddled` instead, since there's no telling which of them was meant for it.
pub type SoundCheck { starts: Int, lags: Map<Int, Int> = Map(), muddled: Set<Int> = Set() }

pub fn SoundCheck.new(earliest: Int) -> SoundCheck { SoundCheck { starts: earliest + spacing_ms } }

pub fn SoundCheck.knock_time(self, knock: Int) -> Int { @starts + knock * spacing_ms }
pub fn SoundCheck.ends(self) -> Int { @knock_time(knocks) }

pub fn SoundCheck.tap(edit self, time: Int) {
  knock = (time - @starts + early_ms).floor_div(spacing_ms)
  if not (practice_knocks <= knock < knocks) or @muddled.has(knock) { return }
  lag = time - @knock_time(knock)
  if (lag - @lags.get_or_insert(knock, lag)).abs() > agreement_ms {
    _ = @lags.swap_remove(knock)
    @muddled.add(knock)
  }
}

// The middle lag, provided that enough of the others agree with it.
pub fn SoundCheck.delay(self) -> ExtraDelay? {
  // No delay is believed unless five taps agree with it, and steady taps always find theirs.
  spec heard = @lags.values()
  claim if result is some(found) { heard.count(lag => (lag - found).abs() <= 50) >= 5 }
  claim every steady: ExtraDelay {
    if heard.size >= 5 and heard.all(lag => lag == steady) { result == steady }
  }

  lags = @lags.values().sorted()
  middle = try lags.get(lags.size / 2)
  if lags.count(lag => (lag - middle).abs() <= agreement_ms) < taps_to_agree { return none }
  ExtraDelay.of(middle)
}
