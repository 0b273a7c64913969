// What the player is listening to, and the frame loop that follows it and stops it.
import ./audio/speaker { Speaker }
import ./chasing
import ./listening
import ./measuring
import ./rehearsing
import ./screen
import ./settings

// The ending and a showing ask nothing of the player. A sound check leaves out the saved delay,
// since the one that it finds takes its place, and it goes on when the window loses the focus.
pub table Activity | is_judged: Bool | allows_for_delay: Bool | stops_when_away: Bool {
  chase            | true            | true                   | true
  ending           | false           | true                   | true
  a_try            | true            | true                   | true
  showing          | false           | true                   | true
  sound_check      | true            | false                  | false
}

pub live current: Activity? = match screen.stage {
  :running => if chasing.chase.is_over() { :ending } else { :chase }
  :trying => :a_try
  :showing => :showing
  else => if measuring.check is not none { :sound_check } else { none }
}

pub fn stop(activity: Activity, is_cut: Bool) {
  match activity {
    :chase | :ending => chasing.pause(is_cut)
    :a_try | :showing => rehearsing.stop(is_cut)
    :sound_check => measuring.abandon()
  }
}

task follow_music {
  run while @current is not none

  loop {
    // This goes by when the frame began, since any taps after that have yet to be handled.
    began = await Window.next_frame()
    clocks = Speaker.clocks() else continue
    sound = listening.look(clocks)
    activity = @current else return
    if sound == :cut { return stop(activity, is_cut: true) }

    delay = if activity.allows_for_delay { settings.extra_delay } else { 0 }
    heard = clocks.heard_at(began.round().to_int_clamped(), delay)
    match activity {
      :chase | :ending => chasing.follow(sound, heard, clocks.earliest())
      :a_try | :showing => rehearsing.follow(sound, heard, clocks.earliest())
      :sound_check => measuring.follow(sound, heard)
    }
  }
}

// Keys go to another window once this one loses the focus, so the cart has to wait.
task stop_when_away {
  run while @current?.stops_when_away else false

  await Window.wait_for(["blur", "visibilitychange"])
  if @current is some(activity) { stop(activity, is_cut: false) }
}
