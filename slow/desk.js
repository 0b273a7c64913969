// A mixing desk for studio.js. It lists the page's notes, can mute all but some of its voices, and
// measures the recording, which is too long to send back. Times are in milliseconds.
window.desk = {
  solo: null,
  notes: [],

  // `mono` is the two channels added, and `midrange` keeps 150 Hz to 2 kHz of that.
  async mixDown() {
    const sound = await studio.playOut()
    const [left, right] = [0, 1].map(ear => sound.getChannelData(ear))
    this.peak = left.reduce((most, _, i) => Math.max(most, Math.abs(left[i]), Math.abs(right[i])), 0)
    this.mono = left.map((sample, i) => sample + right[i])

    const context = new OfflineAudioContext(1, sound.length, sound.sampleRate)
    const source = new AudioBufferSourceNode(context, { buffer: sound })
    const filter = (type, frequency) => new BiquadFilterNode(context, { type, frequency, Q: -3 })
    source.connect(filter("highpass", 150)).connect(filter("lowpass", 2000))
      .connect(context.destination)
    start.call(source)
    this.midrange = (await context.startRendering()).getChannelData(0)
  },

  power(samples, at, length) {
    const clip = samples.subarray(48 * at, 48 * (at + length))
    return clip.reduce((sum, sample) => sum + sample * sample, 0) / clip.length
  },
}

// The page fills a buffer for each voice, in the order of voices.stet's table. These come first.
const voices = ["stones", "steps", "planks", "coconuts", "sandal", "marimba", "scuff", "shaker",
  "bass_drum", "hand_drum", "oud", "horn"]
const buffers = []
const { copyToChannel } = AudioBuffer.prototype
AudioBuffer.prototype.copyToChannel = function (...samples) {
  buffers.push(this)
  copyToChannel.apply(this, samples)
}

// A note is given its side just before it's started.
let pan = 0
window.StereoPannerNode = class extends StereoPannerNode {
  constructor(context, options) { super(context, options); pan = options.pan }
}

const { start } = AudioBufferSourceNode.prototype
AudioBufferSourceNode.prototype.start = function (at) {
  const voice = voices[buffers.indexOf(this.buffer)]
  desk.notes.push({ voice, pan, at: Math.round(1000 * at) })
  if (desk.solo?.includes(voice) ?? true) start.call(this, at)
}

Object.defineProperty(Event.prototype, "timeStamp", { get: () => performance.now() })
