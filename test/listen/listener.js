// Runs before the page does. It gives the page an audio context that renders to memory, and moves
// every clock and frame by hand, so a busy machine hears just what an idle one does.
const sampleRate = 32000
const secondsPerBeat = 0.54

// These are of the first poster.
const finalChordBeat = 114
const showSeconds = 122 * secondsPerBeat
const limitedSecondsPerBeat = 59 / 122

// Both clocks are in seconds. The tape's stands still until it has started.
let pageTime = 0
let tape = null
let frameCallbacks = []
const timers = [null]

performance.now = () => pageTime * 1000
window.requestAnimationFrame = callback => frameCallbacks.push(callback)
window.setTimeout = (callback, ms = 0) => timers.push({ callback, due: pageTime + ms / 1000 }) - 1
window.clearTimeout = id => delete timers[id]

const RealAudioContext = AudioContext

// The speakers are recorded on the first two channels, and a film's soundtrack on the other two.
window.AudioContext = class extends OfflineAudioContext {
  constructor() {
    super(4, (showSeconds + 10) * sampleRate, sampleRate)
    this.channels = new ChannelMergerNode(this, { numberOfInputs: 4 })
    this.channels.connect(super.destination)
    this.speakers = this.inputAt(0)
    this.position = 0
    tape = this
  }

  inputAt(channel) {
    const input = new ChannelSplitterNode(this, { numberOfOutputs: 2 })
    for (const side of [0, 1]) input.connect(this.channels, side, channel + side)
    return input
  }

  get destination() { return this.speakers }
  async resume() {}
  async close() { this.isClosed = true }

  createMediaStreamDestination() {
    const { stream } = new RealAudioContext().createMediaStreamDestination()
    return Object.assign(this.inputAt(2), { stream })
  }

  async wind(seconds) {
    this.position += seconds
    const arrival = this.suspend(this.position)
    if (this.recording) super.resume()
    else this.recording = this.startRendering()
    await arrival
  }

  async finish() {
    super.resume()
    return this.recording
  }
}

// The page hears that one of these has ended on its next frame, and not while the tape is wound.
const silences = new Set()

window.ConstantSourceNode = class extends ConstantSourceNode {
  start() {}
  stop(when) { silences.add(Object.assign(this, { due: when })) }
}

// Each note that was handed over and not taken back, with its time, its pitch and its strength.
const notes = new Set()

window.AudioBufferSourceNode = class extends AudioBufferSourceNode {
  connect(gainNode) {
    this.strength = gainNode.gain.value
    return super.connect(gainNode)
  }

  start(when) {
    notes.add(Object.assign(this, { when }))
    super.start(when)
  }

  stop() {
    if (this.when > tape.currentTime) notes.delete(this)
    super.stop()
  }
}

// Files are counted here, and not downloaded.
let savedCount = 0
HTMLAnchorElement.prototype.click = () => savedCount++

const settle = () => scheduler.postTask(() => {})

// Lets time pass, and then gives the page one frame. A late frame has a time that's stale.
async function frameAfter(seconds, { isTapeRunning = true, lateness = 0 } = {}) {
  pageTime += seconds
  if (isTapeRunning) await tape?.wind(seconds)
  for (const callback of frameCallbacks.splice(0)) callback((pageTime - lateness) * 1000)
  timers.forEach((timer, id) => {
    if (timer?.due <= pageTime && delete timers[id]) timer.callback()
  })

  for (const silence of silences) {
    if (silence.due <= tape.position && silences.delete(silence)) {
      silence.dispatchEvent(new Event("ended"))
    }
  }

  await settle()
}

async function watch(seconds, { gap = 0.02, ...options } = {}) {
  for (let i = 0; i < Math.round(seconds / gap); i++) await frameAfter(gap, options)
}

const button = label =>
  [...document.querySelectorAll("button")].find(it => it.textContent.trim() === label)

async function click(label) {
  button(label).click()
  await settle()
}

async function flipSwitch() {
  document.querySelector("[role=switch]").click()
  await settle()
}

// The times at which the iron's downbeat is heard. The lead and the bass are in the middle, so they
// cancel out between the two sides, and then nothing else has that stroke's top partial.
function downbeats(recording, channel = 0) {
  const [left, right] = [0, 1].map(side => recording.getChannelData(channel + side))
  const turn = (2 * Math.PI * 523.25 * 7.91) / sampleRate
  const span = 0.02 * sampleRate
  const strokes = []
  let real = 0, imaginary = 0
  for (let i = 0; i < left.length; i++) {
    const start = i - span
    const [newest, oldest] = [right[i] - left[i], start < 0 ? 0 : right[start] - left[start]]
    real += newest * Math.cos(turn * i) - oldest * Math.cos(turn * start)
    imaginary += newest * Math.sin(turn * i) - oldest * Math.sin(turn * start)
    const level = (2 * Math.hypot(real, imaginary)) / span
    if (level < 0.004) continue
    const latest = strokes.at(-1)
    if (!latest || start - latest.start > 2 * span) strokes.push({ start, level })
    else if (level > latest.level) Object.assign(latest, { start, level })
  }

  // A stroke's level is about 0.009, and two at the same instant would sound as one of twice that.
  expect(strokes.every(it => it.level < 0.012), "a stroke is doubled")
  return strokes.map(it => it.start / sampleRate)
}

function expect(condition, complaint) {
  if (!condition) throw new Error(complaint)
}

// `start` is when the picture showed the first of the beats. That one is only handed over once it's
// due, so it may be a frame or two late.
function expectBeats(times, count, start, gap = secondsPerBeat) {
  const offsets = times.map((time, beat) => time - start - beat * gap)
  const heard = `heard ${times.length} of ${count} beats, off by ${offsets.map(it => it.toFixed(3))}`
  expect(times.length === count && offsets.every(it => Math.abs(it) < 0.05), heard)
  expect(offsets.slice(1).every(it => Math.abs(it - offsets[1]) < 0.005), heard)
}

// Turns the sound on at the foot of the hill, and returns the tape's time as the picture sets off.
async function hearTheBand({ silence = 0 } = {}) {
  await click("Pause")
  await click("FETE BELOW")
  await click("Hear the band")
  await watch(silence, { isTapeRunning: false })
  while (!button("Pause")) await frameAfter(0.02)

  // The scrubber leaves 0 a sixteenth of a beat into the show.
  const scrubber = document.querySelector(".transport input")
  for (let i = 0; i < 200 && scrubber.value === "0"; i++) await frameAfter(0.01)
  return tape.position - (scrubber.value - 0.5) * secondsPerBeat / 8
}

// Returns whether the film was saved.
async function finishFilming({ gap = 1 } = {}) {
  while (button("Stop filming")) await frameAfter(gap)
  while (!tape.isClosed) await frameAfter(0, { isTapeRunning: false })
  return savedCount === 1
}

async function expectFilmAbandoned() {
  expect(!(await finishFilming()), "it was saved")
  expect(document.querySelector(".toasts").textContent.includes("held up"), "nobody was told")
}

// `trials` are in the file that listen.py puts after this one. Each has a fresh page.
const number = Number(new URLSearchParams(location.search).get("trial"))

addEventListener("load", async () => {
  const [title, trial] = Object.entries(trials)[number]
  const isLast = number === Object.keys(trials).length - 1
  while (!button("Pause")) await frameAfter(0.02)
  const failure = await trial().then(() => "", String)
  await fetch("/", { method: "POST", body: JSON.stringify({ title, failure, isLast }) })
  if (!isLast) location.search = `?trial=${number + 1}`
})
