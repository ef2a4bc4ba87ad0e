// Trials of the switch that keeps a show to a minute.

// How long a film's recorder ran for, which is how long the video lasts.
let filmedSeconds = 0

window.MediaRecorder = class extends MediaRecorder {
  start() {
    this.began = pageTime
    super.start()
  }

  stop() {
    filmedSeconds = pageTime - this.began
    super.stop()
  }
}

async function announce(text) {
  const field = document.querySelector("#message")
  field.value = text
  field.dispatchEvent(new Event("input", { bubbles: true }))
  await settle()
}

// Films with the switch on, in long steps until the end is near. `meanwhile` is called `when`
// seconds into the film, or if that's 0, before the audio clock has started.
async function filmForAMinute(when = 0, meanwhile = async () => {}) {
  await flipSwitch()
  await click("Video with sound")
  if (when > 0) await frameAfter(0.06)
  const began = pageTime
  await watch(Math.floor(when), { gap: 1 })
  await watch(when % 1, { gap: 0.2 })
  await meanwhile()
  await watch(1, { gap: 0.2 })
  await watch(58 - (pageTime - began), { gap: 1 })
  return finishFilming({ gap: 0.05 })
}

async function expectWholeMinute(isSaved, beats = finalChordBeat + 1, gap = limitedSecondsPerBeat) {
  expect(isSaved, "it wasn't saved")
  expect(59 < filmedSeconds && filmedSeconds < 59.6, `it lasts ${filmedSeconds} s`)
  const times = downbeats(await tape.finish(), 2)
  expectBeats(times, beats, times[0], gap)
}

const stopTheAudioClock = seconds => watch(seconds, { gap: 0.2, isTapeRunning: false })

// The iron is only found in a recording at its own pitch, so these also show that the pitch is kept.
const trials = {
  async "kept to a minute, every beat is heard at the faster pace"() {
    await flipSwitch()
    const start = await hearTheBand()
    await watch(60, { gap: 0.5 })
    expectBeats(downbeats(await tape.finish()), finalChordBeat + 1, start, limitedSecondsPerBeat)
  },

  async "at twice the speed, a page that freezes for a second keeps the beat"() {
    await flipSwitch()
    await announce("Congratulations Samantha")
    await click("Hear the band")
    await watch(1)
    for (const freeze of [0.7, 0.9, 1]) {
      await frameAfter(freeze)
      await watch(0.5)
    }

    await click("Pause")
    const times = downbeats(await tape.finish()).slice(1)
    expect(times.length >= 17, `heard ${times.length} beats`)
    expectBeats(times, times.length, times[0], 0.27)
  },

  async "the switch can be flipped at any part of a beat, and the sound stays in step"() {
    const start = await hearTheBand()
    await watch(0.6)

    // This follows the show as it should go, and notes when each beat comes.
    const due = [start, start + secondsPerBeat]
    let time = (tape.position - start) / secondsPerBeat
    for (let flip = 0; flip < 30; flip++) {
      await flipSwitch()
      const gap = flip % 2 ? secondsPerBeat : limitedSecondsPerBeat
      await watch(flip % 2 ? 0.2 : 0.9, { gap: 0.05 })
      time += (flip % 2 ? 0.2 : 0.9) / gap
      while (due.length <= time) due.push(tape.position - (time - due.length) * gap)
    }

    const shown = document.querySelector(".transport input").value / 8
    expect(Math.abs(shown - time) < 0.1, `the picture is at beat ${shown}, and not ${time}`)
    await click("Pause")
    const times = downbeats(await tape.finish())
    const offsets = times.map((time, beat) => time - due[beat])
    const heard = `heard ${times.length} of ${due.length} beats, off by ${offsets.map(it => it.toFixed(3))}`
    expect(times.length === due.length && offsets.every(it => Math.abs(it) < 0.05), heard)
  },

  async "kept to a minute, a film has the same notes at the same pitches"() {
    const tunes = []
    for (let i = 0; i < 2; i++) {
      await click("Video with sound")
      await watch(8, { gap: 0.5 })
      await click("Stop filming")
      while (!tape.isClosed) await frameAfter(0.02)
      await tape.finish()
      tunes.push([...notes].slice(0, 200).map(it => [it.buffer.length, it.playbackRate.value]))
      notes.clear()
      await flipSwitch()
    }

    expect(tunes[0].length === 200 && `${tunes[0]}` === `${tunes[1]}`, "the notes differ")
  },

  async "kept to a minute, a film has every beat, and stops in time"() {
    await expectWholeMinute(await filmForAMinute())
  },

  async "so does the longest that can be kept to a minute"() {
    await announce("Congratulations Samantha")
    await expectWholeMinute(await filmForAMinute(), 215, 0.27)
  },

  async "speakers that are slow to start take none of a film's minute"() {
    await expectWholeMinute(await filmForAMinute(0, () => stopTheAudioClock(3)))
  },

  async "a film that a short freeze takes past the minute isn't saved"() {
    await filmForAMinute(59.2, () => frameAfter(1))
    await expectFilmAbandoned()
  },

  async "nor is one whose final chord is pushed out of the minute by an audio clock that stutters"() {
    await filmForAMinute(2, async () => {
      for (let i = 0; i < 5; i++) {
        await stopTheAudioClock(0.8)
        await watch(0.4, { gap: 0.2 })
      }
    })

    await expectFilmAbandoned()
    expect(filmedSeconds < 59.6, `it filmed for ${filmedSeconds} s`)
  },
}
