// Gives the page an AudioContext that records its sound, and whose clock moves only when a test
// says. The nodes and the mixing are Chromium's own, so the samples are what a player would get,
// and they're the same however busy the machine is.
window.AudioContext = class extends OfflineAudioContext {
  #recording = null
  baseLatency = 0.01

  constructor() {
    // The rate differs from the voices' own, as it does on most machines.
    super({ numberOfChannels: 2, length: (window.tapeSeconds ?? 16) * 48000, sampleRate: 48000 })
    window.studio = this
  }

  get state() { return "running" }

  #roll() {
    if (this.#recording) super.resume()
    else this.#recording = this.startRendering()
  }

  async playUntil(ms) {
    const stopped = this.suspend(ms / 1000)
    this.#roll()
    await stopped
  }

  playOut() {
    this.#roll()
    return this.#recording
  }

  // Each ear's samples, as 32-bit floats in base64.
  async finish() {
    const sound = await this.playOut()
    return [0, 1].map(ear => {
      const bytes = new Uint8Array(sound.getChannelData(ear).buffer)
      return btoa(Array.from(bytes, byte => String.fromCharCode(byte)).join(""))
    })
  }
}

// The page's clock stands still, or a test that held the music's would be taken for a cut.
performance.now = () => 60000
const onFrame = requestAnimationFrame
window.requestAnimationFrame = draw => onFrame(() => draw(performance.now()))
