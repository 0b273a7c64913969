// The real speaker, made of Web Audio and the browser's speech.
import browser
import random
import ../rules/hearing { Clocks }
import ./note { Note }
import ./speaker { Speaker }
import ./voices { Voice, sample_rate }

// Notes join at `bus`, which is replaced to silence them all. `sounds` has each voice's samples.
data Rig { context: AudioContext, sounds: List<AudioBuffer>, street: Street, bus: GainNode }

// Everything that's heard leaves by `outlet`, even the walls' echo.
data Street { inlet: GainNode, outlet: GainNode }

var rig: Rig? = none
var stops = 0
var outlet_gain = 1.0

pub data WebSpeaker {}

pub WebSpeaker is Speaker {
  fn wake(self) { wake_rig() }
  fn clocks(self) -> Clocks? { read_clocks() }

  fn play(self, notes: [Note]) {
    for note in notes { schedule(note) }
  }

  fn hush(self) { replace_bus() }

  fn set_muted(self, is_muted: Bool) {
    if is_muted { stop_speech() } else { replace_street() }
    set_outlet(if is_muted { 0.0 } else { 1.0 })
  }

  fn say(self, words: Str) {
    stop_speech()
    if words.is_empty() or not window.supports("speechSynthesis") { return }
    utterance = SpeechSynthesisUtterance(words)
    utterance.lang = "en"
    utterance.rate = 1.1
    window.speech_synthesis.speak(utterance)
  }
}

fn stop_speech() {
  if window.supports("speechSynthesis") { window.speech_synthesis.cancel() }
}

fn wake_rig() {
  if @rig is none and window.supports("AudioContext") { @rig = build_rig() }
  if @rig is some(rig) and rig.context.state != :running { resume(rig.context) }
}

action resume(context: AudioContext) {
  overlap if running

  // If the browser refuses, the music's clock stays stopped, and the next key press tries again.
  await context.resume() catch _ {}
}

// These are counted as they happen, since the sound can go and come back between two frames.
task count_stops {
  run while @rig is not none

  context = @rig?.context else return
  loop {
    was_running = context.state == :running
    _ = await context.next_statechange()
    if was_running and context.state != :running { @stops += 1 }
  }
}

fn build_rig() -> Rig {
  context = AudioContext(latency_hint: :interactive)
  sounds = Voice.all.map(voice => buffer_of([voice.samples()]))
  street = build_street(context)
  bus = GainNode(context)
  bus.connect(street.inlet)
  Rig { context, sounds, street, bus }
}

// Adds a little of the walls' reverberation, and rounds off the unison's peaks. A compressor would
// do that too, but would delay the sound and flatten the climax.
fn build_street(context: AudioContext) -> Street {
  headroom = 4.0
  street = GainNode(context, gain: 0.62 / headroom)
  walls = ConvolverNode(context, buffer: reverberation(context.sample_rate))
  walls_volume = GainNode(context, gain: 0.3)
  curve = List.filled_by(2001, i => 0.92 * (headroom * (F64(i) / 1000.0 - 1.0)).tanh())
  limiter = WaveShaperNode(context, curve: curve)
  outlet = GainNode(context, gain: @outlet_gain)
  street.connect(limiter)
  street.connect(walls)
  walls.connect(walls_volume)
  walls_volume.connect(limiter)
  limiter.connect(outlet)
  outlet.connect(context.destination)
  Street { inlet: street, outlet }
}

// A second of dying noise, which is different for each ear.
fn reverberation(rate: F64) -> AudioBuffer {
  var rng = random.new(3)
  ears = List.filled_by(2, _ => {
    List.filled_by(
      rate.to_int_clamped(),
      i => F32((rng.float() - 0.5) * (-7.0 * F64(i) / rate).exp()),
    )
  })

  buffer_of(ears, rate: rate)
}

fn buffer_of(channels: [List<F32>], rate: F64 = F64(sample_rate)) -> AudioBuffer {
  buffer =
    AudioBuffer(length: channels[0].size, number_of_channels: channels.size, sample_rate: rate)
  for index, samples in channels { buffer.copy_to_channel(samples, index) }
  buffer
}

fn replace_bus() {
  if edit @rig is some(rig) {
    rig.bus.disconnect()
    rig.bus = GainNode(rig.context)
    rig.bus.connect(rig.street.inlet)
  }
}

// It's turned down and not unplugged, since a browser may hold back notes that lead nowhere.
fn set_outlet(gain: F64) {
  @outlet_gain = gain
  if @rig is some(rig) { rig.street.outlet.gain.value = gain }
}

// The old street may still echo with what was muted.
fn replace_street() {
  if edit @rig is some(rig) {
    old_street = replace(edit rig.street, build_street(rig.context))
    old_street.outlet.disconnect()
    rig.bus.disconnect()
    rig.bus.connect(rig.street.inlet)
  }
}

fn schedule(note: Note) {
  Rig { context, sounds, bus, .. } = @rig else return
  at = max(F64(note.at) / 1000.0, context.current_time)
  speed = voices.hertz(note.pitch) / voices.hertz(note.voice.root)
  source = AudioBufferSourceNode(context, buffer: sounds[Int(note.voice)], playback_rate: speed)
  volume = GainNode(context, gain: F64(note.volume) / 100.0)
  side = StereoPannerNode(context, pan: F64(note.pan) / 100.0)
  if note.held_ms is some(held) {
    volume.gain.set_target_at_time(0, at + F64(held) / 1000.0, 0.03)
  }

  source.connect(volume)
  volume.connect(side)
  side.connect(bus)
  source.start(at)
}

fn read_clocks() -> Clocks? {
  context = try @rig?.context
  sent = context.current_time * 1000.0
  page_time = window.performance.now()
  reported = context.base_latency
    + (if context.supports("outputLatency") { context.output_latency } else { 0.0 })
  latency = measured_latency(context, sent, page_time) else (reported * 1000.0)
  Clocks { sent: whole(sent), latency: whole(latency), page_time: whole(page_time), stops: @stops }
}

// `current_time` moves in jumps, and the output's own timestamp smooths those out. It's stale while
// the context is starting or suspended, and wrong in some browsers, so it has to look plausible.
fn measured_latency(context: AudioContext, sent: F64, page_time: F64) -> F64? {
  if not context.supports("getOutputTimestamp") { return none }
  output = context.get_output_timestamp()
  latency = sent - (try output.context_time) * 1000.0 - (page_time - try output.performance_time)
  if 0.0 <= latency < 1000.0 { latency } else { none }
}

fn whole(ms: F64) -> Int { ms.round().to_int_clamped() }
