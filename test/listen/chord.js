// Trials of a sound that's resumed around the final chord.
const lastStrokeBeat = finalChordBeat + 3

async function scrubTo(beat) {
  const scrubber = document.querySelector(".transport input")
  scrubber.value = beat * 8
  scrubber.dispatchEvent(new Event("input", { bubbles: true }))
  await settle()
}

// Plays this many seconds of the chord, with the sound on.
async function hearTheChord(seconds) {
  await hearTheBand()
  document.querySelector(".running-order li:last-child .reading").click()
  await settle()
  await watch(0.02 + seconds)
}

// Presses the button, and returns the tape's time at the next frame.
async function resumeBy(label) {
  notes.clear()
  await click(label)
  await frameAfter(0.02)
  return tape.position
}

// When the bass struck the chord since the sound was resumed. It's rolled much more softly.
const strokes = () =>
  [...notes].filter(it => it.buffer.duration === 1.1 && it.strength > 0.5).map(it => it.when)

async function expectRestOfChord(start, secondsToStroke) {
  await watch(2)
  const heard = strokes().map(when => when - start)
  expect(heard.length === 1 && Math.abs(heard[0] - secondsToStroke) < 0.03, `struck at [${heard}]`)
  const samples = (await tape.finish()).getChannelData(0)
  const peak = (from, to) =>
    Math.max(...samples.subarray((start + from) * sampleRate, (start + to) * sampleRate))
  expect(peak(0.3, heard[0]) > 0.1, "the chord isn't rolled")
  expect(peak(heard[0], heard[0] + 0.1) > 0.3, "the last stroke can't be heard")
}

const trials = {
  async "after a pause in the final chord, it rolls on to its last stroke"() {
    await hearTheChord(0.8)
    await click("Pause")
    await watch(0.5)
    await expectRestOfChord(await resumeBy("Play"), 0.82)
  },

  async "so it does after a scrub"() {
    await hearTheBand()
    await scrubTo(lastStrokeBeat - 1.5)
    await expectRestOfChord(await resumeBy("Play"), 0.81)
  },

  async "so it does after Mute and Hear the band"() {
    await hearTheChord(0.7)
    await click("Mute")
    await watch(0.08)
    await expectRestOfChord(await resumeBy("Hear the band"), 0.82)
  },

  async "so it does when it's kept to a minute"() {
    await flipSwitch()
    await hearTheChord(0.8)
    await click("Pause")
    await expectRestOfChord(await resumeBy("Play"), 3 * limitedSecondsPerBeat - 0.8)
  },

  async "after its last stroke, the chord isn't struck again"() {
    await hearTheChord(1.66)
    await click("Pause")
    await resumeBy("Play")
    await watch(1)
    expect(notes.size === 0, `${notes.size} notes were played`)
  },
}

// The notes that were handed over, with their times in beats, if the tape was at `start` on `beat`.
function tuneFrom(start, beat, gap) {
  return [...notes]
    .map(it => ({
      sound: `${it.buffer.length} ${it.playbackRate.value} ${it.strength}`,
      time: beat + (it.when - start) / gap,
    }))
    .sort((one, other) => one.sound.localeCompare(other.sound) || one.time - other.time)
}

// Each of these resumes the sound at a beat, and returns the tape's time when the picture is there.
const waysToResume = {
  async Play(beat) {
    await scrubTo(beat)
    return resumeBy("Play")
  },

  async "Hear the band"(beat) {
    await click("Mute")
    await scrubTo(beat)
    await resumeBy("Play")
    return (await resumeBy("Hear the band")) - 0.02
  },
}

for (const [label, resume] of Object.entries(waysToResume)) {
  for (const gap of [secondsPerBeat, limitedSecondsPerBeat]) {
    const title = `wherever ${label} is pressed, the rest is as in unbroken play, at ${gap.toFixed(2)} s a beat`
    trials[title] = async () => {
      if (gap !== secondsPerBeat) await flipSwitch()
      await hearTheBand()
      const hearFrom = async beat => {
        const start = await resume(beat)
        await watch((lastStrokeBeat + 1 - beat) * gap, { gap: 0.2 })
        return tuneFrom(start, beat, gap)
      }

      const whole = await hearFrom(finalChordBeat - 2)
      expect(strokes().length === 5, "the bass has three strokes before the chord, and two in it")
      for (let beat = finalChordBeat - 1; beat <= lastStrokeBeat + 0.5; beat += 1 / 8) {
        const [heard, due] = [await hearFrom(beat), whole.filter(it => it.time > beat - 0.02)]
        expect(heard.length === due.length, `from ${beat}, heard ${heard.length} of ${due.length}`)
        const isRight = (it, i) => it.sound === due[i].sound && Math.abs(it.time - due[i].time) < 0.03
        expect(heard.every(isRight), `from ${beat}, a note is wrong or out of time`)
      }
    }
  }
}
