// Runs before the page does. It gives the page an audio context that renders to memory, and moves
// every clock and frame by hand, so a busy machine hears just what an idle one does.
const sampleRate = 32000
const secondsPerBeat = 0.54

// These are of the first poster.
const finalChordBeat = 114
const showSeconds = 122 * secondsPerBeat

// Both clocks are in seconds. The tape's stands still until it has started.
let pageTime = 0
let tape = null
let frameCallbacks = []
const timers = [null]

performance.now = () => pageTime * 1000
window.requestAnimationFrame = callback => frameCallbacks.push(callback)
window.setTimeout = (callback, ms = 0) => timers.push({ callback, due: pageTime + ms / 1000 }) - 1
window.clearTimeout = id => delete timers[id]

const RealAudioContext = AudioContext

// The speakers are recorded on the first two channels, and a film's soundtrack on the other two.
window.AudioContext = class extends OfflineAudioContext {
  constructor() {
    super(4, (showSeconds + 10) * sampleRate, sampleRate)
    this.channels = new ChannelMergerNode(this, { numberOfInputs: 4 })
    this.channels.connect(super.destination)
    this.speakers = this.inputAt(0)
    this.position = 0
    tape = this
  }

  inputAt(channel) {
    const input = new ChannelSplitterNode(this, { numberOfOutputs: 2 })
    for (const side of [0, 1]) input.connect(this.channels, side, channel + side)
    return input
  }

  get destination() { return this.speakers }
  async resume() {}
  async close() { this.isClosed = true }

  createMediaStreamDestination() {
    const { stream } = new RealAudioContext().createMediaStreamDestination()
    return Object.assign(this.inputAt(2), { stream })
  }

  async wind(seconds) {
    this.position += seconds
    const arrival = this.suspend(this.position)
    if (this.recording) super.resume()
    else this.recording = this.startRendering()
    await arrival
  }

  async finish() {
    super.resume()
    return this.recording
  }
}

// The page hears that one of these has ended on its next frame, and not while the tape is wound.
const silences = new Set()

window.ConstantSourceNode = class extends ConstantSourceNode {
  start() {}
  stop(when) { silences.add(Object.assign(this, { due: when })) }
}

// Files are counted here, and not downloaded.
let savedCount = 0
HTMLAnchorElement.prototype.click = () => savedCount++

const settle = () => scheduler.postTask(() => {})

// Lets time pass, and then gives the page one frame. A late frame has a time that's stale.
async function frameAfter(seconds, { isTapeRunning = true, lateness = 0 } = {}) {
  pageTime += seconds
  if (isTapeRunning) await tape?.wind(seconds)
  for (const callback of frameCallbacks.splice(0)) callback((pageTime - lateness) * 1000)
  timers.forEach((timer, id) => {
    if (timer?.due <= pageTime && delete timers[id]) timer.callback()
  })

  for (const silence of silences) {
    if (silence.due <= tape.position && silences.delete(silence)) {
      silence.dispatchEvent(new Event("ended"))
    }
  }

  await settle()
}

async function watch(seconds, { gap = 0.02, ...options } = {}) {
  for (let i = 0; i < Math.round(seconds / gap); i++) await frameAfter(gap, options)
}

const button = label =>
  [...document.querySelectorAll("button")].find(it => it.textContent.trim() === label)

async function click(label) {
  button(label).click()
  await settle()
}

// The times at which the iron's downbeat is heard. The lead and the bass are in the middle, so they
// cancel out between the two sides, and then nothing else has that stroke's top partial.
function downbeats(recording, channel = 0) {
  const [left, right] = [0, 1].map(side => recording.getChannelData(channel + side))
  const turn = (2 * Math.PI * 523.25 * 7.91) / sampleRate
  const span = 0.02 * sampleRate
  const strokes = []
  let real = 0, imaginary = 0
  for (let i = 0; i < left.length; i++) {
    const start = i - span
    const [newest, oldest] = [right[i] - left[i], start < 0 ? 0 : right[start] - left[start]]
    real += newest * Math.cos(turn * i) - oldest * Math.cos(turn * start)
    imaginary += newest * Math.sin(turn * i) - oldest * Math.sin(turn * start)
    const level = (2 * Math.hypot(real, imaginary)) / span
    if (level < 0.004) continue
    const latest = strokes.at(-1)
    if (!latest || start - latest.start > 2 * span) strokes.push({ start, level })
    else if (level > latest.level) Object.assign(latest, { start, level })
  }

  // A stroke's level is about 0.009, and two at the same instant would sound as one of twice that.
  expect(strokes.every(it => it.level < 0.012), "a stroke is doubled")
  return strokes.map(it => it.start / sampleRate)
}

function expect(condition, complaint) {
  if (!condition) throw new Error(complaint)
}

// `start` is when the picture showed the first of the beats. That one is only handed over once it's
// due, so it may be a frame or two late.
function expectBeats(times, count, start) {
  const offsets = times.map((time, beat) => time - start - beat * secondsPerBeat)
  const heard = `heard ${times.length} of ${count} beats, off by ${offsets.map(it => it.toFixed(3))}`
  expect(times.length === count && offsets.every(it => Math.abs(it) < 0.05), heard)
  expect(offsets.slice(1).every(it => Math.abs(it - offsets[1]) < 0.005), heard)
}

// Turns the sound on at the foot of the hill, and returns the tape's time as the picture sets off.
async function hearTheBand({ silence = 0 } = {}) {
  await click("Pause")
  await click("FETE BELOW")
  await click("Hear the band")
  await watch(silence, { isTapeRunning: false })
  while (!button("Pause")) await frameAfter(0.02)

  // The scrubber leaves 0 a sixteenth of a beat into the show.
  const scrubber = document.querySelector(".transport input")
  for (let i = 0; i < 200 && scrubber.value === "0"; i++) await frameAfter(0.01)
  return tape.position - (scrubber.value - 0.5) * secondsPerBeat / 8
}

// Returns whether the film was saved.
async function finishFilming({ gap = 1 } = {}) {
  while (button("Stop filming")) await frameAfter(gap)
  while (!tape.isClosed) await frameAfter(0, { isTapeRunning: false })
  return savedCount === 1
}

async function expectFilmAbandoned() {
  expect(!(await finishFilming()), "it was saved")
  expect(document.querySelector(".toasts").textContent.includes("held up"), "nobody was told")
}

const trials = {
  async "every beat of a show is heard once, on time, and none after the final chord"() {
    const start = await hearTheBand()
    await watch(showSeconds + 1, { gap: 0.25 })
    const recording = await tape.finish()
    expectBeats(downbeats(recording), finalChordBeat + 1, start)
    const peak = recording.getChannelData(0).reduce((most, it) => Math.max(most, Math.abs(it)))
    expect(0.3 < peak && peak < 1, `the pans peak at ${peak}`)
  },

  async "every beat is on a film's soundtrack"() {
    await click("Video with sound")
    expect(await finishFilming({ gap: 0.2 }), "it wasn't saved")
    expectBeats(downbeats(await tape.finish(), 2), finalChordBeat + 1, 0.4)
  },

  async "a film that loses beats to a freeze isn't handed over as if it were whole"() {
    await click("Video with sound")
    await watch(4, { gap: 0.2 })
    await frameAfter(5)
    await expectFilmAbandoned()
  },

  async "a film doesn't become a slide show in a tab that's hidden and silent"() {
    let paintings = 0
    CanvasRenderingContext2D.prototype.fillRect = () => paintings++

    // Such a tab gets no frames, and its timers fire once a second.
    const setPromptTimeout = setTimeout
    window.setTimeout = (callback, ms) => setPromptTimeout(callback, Math.max(ms, 1000))
    window.requestAnimationFrame = () => 0
    await click("Video with sound")
    await watch(3, { gap: 0.04 })
    expect(paintings >= 3 * 20, `it painted ${paintings} pictures in 3 s`)
  },

  async "filming can be stopped while the audio clock is stuck"() {
    await click("Video with sound")
    await watch(1, { gap: 0.2 })
    await click("Stop filming")
    await watch(0.1, { isTapeRunning: false })
    expect(tape.isClosed, "it's still filming")
  },

  async "filming makes no sound in the room while the sound is off"() {
    await click("Video with sound")
    await watch(3, { gap: 0.2 })
    expect((await tape.finish()).getChannelData(0).every(it => it === 0), "it can be heard")
  },

  async "after a jump, the beat is the new place's, and nothing is heard once it's muted"() {
    const start = await hearTheBand()
    await watch(2.4)
    await click("FETE BOWEL")
    const jump = tape.position
    await watch(2.4)
    await click("Mute")
    await watch(1)
    const times = downbeats(await tape.finish())
    expectBeats(times.slice(0, 5), 5, start)
    expectBeats(times.slice(5), 5, jump)
  },

  async "a page that freezes for a second keeps the beat"() {
    const start = await hearTheBand()
    for (const freeze of [0.3, 0.7, 0.8, 0.9, 1]) {
      await frameAfter(freeze)
      await watch(0.5)
    }

    for (let i = 0; i < 4; i++) {
      await frameAfter(0.25, { lateness: 0.2 })
      await frameAfter(0.02)
    }

    await click("Pause")
    expectBeats(downbeats(await tape.finish()), 14, start)
  },

  async "a tab that's hidden again and again neither loses a beat nor repeats one"() {
    await hearTheBand()
    for (let i = 0; i < 8; i++) {
      await frameAfter(1.3 + 0.1 * i)
      await watch(0.6)
    }

    await watch(showSeconds - 12, { gap: 0.25 })
    const count = downbeats(await tape.finish()).length
    expect(count === finalChordBeat + 1, `heard ${count} beats`)
  },

  async "speakers that are slow to start still get the first beat"() {
    const start = await hearTheBand({ silence: 0.3 })
    await watch(2.4)
    await click("Pause")
    expectBeats(downbeats(await tape.finish()), 5, start)
  },

  async "a jump that's slow to draw doesn't lose its first beat"() {
    await hearTheBand()
    await watch(2.2)
    await click("FETE BOWEL")
    await frameAfter(0.3)
    const jump = tape.position
    await watch(2.4)
    await click("Pause")
    expectBeats(downbeats(await tape.finish()).slice(5), 5, jump)
  },

  async "beats don't pile up while a phone call stops the audio clock"() {
    const start = await hearTheBand()
    await watch(1.3)
    await watch(10 * secondsPerBeat, { isTapeRunning: false })
    await watch(2.2)
    await click("Pause")
    expectBeats(downbeats(await tape.finish()), 7, start)
  },
}

for (const presses of [["Hear the band"], ["Hear the band", "Mute"]]) {
  for (const label of ["Play", "Bake sale", "Video with sound"]) {
    trials[`after ${presses.at(-1)}, ${label} is heard only if the sound is on`] = async () => {
      for (const press of [...presses, "Pause", label]) await click(press)
      await watch(2, { gap: 0.1 })
      const isHeard = (await tape.finish()).getChannelData(0).some(it => it !== 0)
      expect(isHeard === Boolean(button("Mute")), isHeard ? "it can be heard" : "it's silent")
    }
  }
}

// Each is when it comes, how long it lasts, and whether the film has to come through it.
const holdUps = {
  freeze: [[0, 1, true], [0, 5, true], [3, 1, true], [0.2, 2], [3, 1.3], [3, 2], [60, 3]],
  "phone call": [[0, 3, true], [3, 2]],
}

for (const [kind, cases] of Object.entries(holdUps)) {
  for (const [when, seconds, mustBeSaved] of cases) {
    trials[`after a ${kind} of ${seconds} s at ${when} s, a saved film has every beat`] = async () => {
      await click("Video with sound")
      await watch(when, { gap: 0.2 })
      if (kind === "freeze") await frameAfter(seconds)
      else await watch(seconds, { gap: 0.2, isTapeRunning: false })
      if (!mustBeSaved && !(await finishFilming())) return expectFilmAbandoned()
      expect(await finishFilming(), "it wasn't saved")

      // The recorder runs on while the tape doesn't, so that would leave a hole in the tune.
      expect(kind === "freeze" || when === 0, "it was saved with a silence")
      const times = downbeats(await tape.finish(), 2)
      expectBeats(times, finalChordBeat + 1, times[0])
    }
  }
}

// Each trial has a fresh page.
const number = Number(new URLSearchParams(location.search).get("trial"))

addEventListener("load", async () => {
  const [title, trial] = Object.entries(trials)[number]
  const isLast = number === Object.keys(trials).length - 1
  while (!button("Pause")) await frameAfter(0.02)
  const failure = await trial().then(() => "", String)
  await fetch("/", { method: "POST", body: JSON.stringify({ title, failure, isLast }) })
  if (!isLast) location.search = `?trial=${number + 1}`
})
