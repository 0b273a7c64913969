// Everything has a key and answers aloud, so that the whole game can be played without looking.
import widgets/shortcuts
import ./audio/speaker { Speaker }
import ./chasing
import ./commands { Command, offered, shortcut }
import ./feet
import ./guide
import ./measuring
import ./muting
import ./pads
import ./rehearsing
import ./rules/pace { Pace }
import ./rules/route { Foot }
import ./screen
import ./settings
import ./words

pub var is_helping = false
var listener = shortcuts.Listener()
var has_been_welcomed = false

pub fn run(command: Command) {
  @has_been_welcomed = true
  stage_before = screen.stage
  guide.answer_press(command, () => carry_out(command))

  // A screen that the player has asked for doesn't wait for their thumbs.
  if screen.stage != stage_before { pads.put_away() }
}

fn carry_out(command: Command) {
  match command {
    // Each of these would judge the player by knocks that they couldn't hear.
    :start | :again | :resume | :try_phrase | :measure if settings.is_muted =>
      guide.announce(words.needs_sound)
    :start | :again => chasing.start()
    :pause => chasing.pause()
    :resume => chasing.resume()
    :menu => open_menu()
    :help => open_help()
    :delay => open_delay()
    :measure => measuring.start()
    :rehearse => rehearsing.open()
    :try_phrase => rehearsing.try_phrase()
    :show_phrase => rehearsing.show_phrase()
    :next_phrase => rehearsing.change(rehearsing.current.moved(1))
    :previous_phrase => rehearsing.change(rehearsing.current.moved(-1))
    :next_gap => rehearsing.change(rehearsing.current.closer())
    :come_back => rehearsing.come_back()
    :stop => rehearsing.stop()
    :next_pace => set_pace(Pace.all[(Int(settings.pace) + 1) % Pace.all.size])
    :new_route => {
      settings.choose_route((settings.seed + Random.below(9998)) % 9999 + 1)
      guide.announce(words.for_route(settings.seed))
    }
    :voice => {
      settings.toggle_voice()
      guide.announce(words.for_voice(settings.has_voice))
    }
    :lights_out => {
      settings.toggle_dark()
      guide.announce(words.for_lights(settings.is_dark))
    }
    :mute => muting.toggle()
  }
}

fn open_menu() {
  claim screen.enter(:menu) called

  Speaker.hush()
  chasing.leave()
  screen.enter(:menu)
  guide.announce(words.back_at_menu)
}

fn open_delay() {
  screen.enter(:delay(if screen.stage.is_rehearsal() { :rehearsal } else { :menu }))
  guide.announce(words.delay_keys)
}

fn open_help() {
  @is_helping = true
  guide.speak(words.help())
}

pub fn close_help() {
  @is_helping = false
  guide.speak(words.help_closed)
}

pub fn choose_pace(pace: Pace) { guide.answer_press(:next_pace, () => set_pace(pace)) }

fn set_pace(pace: Pace) {
  settings.choose_pace(pace)
  guide.announce(words.for_pace(pace))
}

// Feet go by where the keys are, since those have bumps to find them by on any layout, and also by
// the letters that the guide calls them.
table foot_for(code: Str, letter: Str) -> Foot? {
  "KeyF" or "ArrowLeft"  | _   => :left
  "KeyJ" or "ArrowRight" | _   => :right
  _                      | "f" => :left
  _                      | "j" => :right
  _                      | _   => none
}

// A key that types another alphabet stands for the Latin letter that's usually in its place.
fn in_latin(event: KeyEvent) -> KeyEvent {
  if not event.key.is_ascii() and event.code.strip_prefix("Key") is some(letter) {
    return KeyEvent { ..event, key: letter.lower_ascii() }
  }

  event
}

// The help's window keeps its keys from the page, and only M works there.
pub fn press_in_help(event: KeyEvent) {
  if @listener.press(in_latin(event), [shortcut(:mute)]) is some(command) and not event.repeat {
    run(command)
  }
}

pub fn press(event: KeyEvent) {
  is_plain = not (event.in_text_field or event.ctrl or event.alt or event.meta)

  // Some layouts have a command's letter in a foot's place. Only M is one while the cart runs.
  if @listener.press(in_latin(event), offered(screen.stage).map(shortcut)) is some(command) {
    if not event.repeat { run(command) }
  } else if is_plain and foot_for(event.code, event.key.lower_ascii()) is some(foot) {
    event.prevent_default()
    if not event.repeat { feet.step(foot, event.time_stamp) }
  }

  // A page may not speak until it has been touched, so the first stray key gets the introduction.
  // A browser doesn't count Escape as a touch, or a key such as Shift that does nothing by itself.
  is_touch = event.key != "Escape" and shortcuts.keys_of(event) is not none
  if is_plain and is_touch and not @has_been_welcomed {
    @has_been_welcomed = true
    guide.speak(words.welcome)
  }
}
