// Trials of the band at its usual pace.
const trials = {
  async "every beat of a show is heard once, on time, and none after the final chord"() {
    const start = await hearTheBand()
    await watch(showSeconds + 1, { gap: 0.25 })
    const recording = await tape.finish()
    expectBeats(downbeats(recording), finalChordBeat + 1, start)
    const peak = recording.getChannelData(0).reduce((most, it) => Math.max(most, Math.abs(it)))
    expect(0.3 < peak && peak < 1, `the pans peak at ${peak}`)
  },

  async "every beat is on a film's soundtrack"() {
    await click("Video with sound")
    expect(await finishFilming({ gap: 0.2 }), "it wasn't saved")
    expectBeats(downbeats(await tape.finish(), 2), finalChordBeat + 1, 0.4)
  },

  async "a film that loses beats to a freeze isn't handed over as if it were whole"() {
    await click("Video with sound")
    await watch(4, { gap: 0.2 })
    await frameAfter(5)
    await expectFilmAbandoned()
  },

  async "a film doesn't become a slide show in a tab that's hidden and silent"() {
    let paintings = 0
    CanvasRenderingContext2D.prototype.fillRect = () => paintings++

    // Such a tab gets no frames, and its timers fire once a second.
    const setPromptTimeout = setTimeout
    window.setTimeout = (callback, ms) => setPromptTimeout(callback, Math.max(ms, 1000))
    window.requestAnimationFrame = () => 0
    await click("Video with sound")
    await watch(3, { gap: 0.04 })
    expect(paintings >= 3 * 20, `it painted ${paintings} pictures in 3 s`)
  },

  async "filming can be stopped while the audio clock is stuck"() {
    await click("Video with sound")
    await watch(1, { gap: 0.2 })
    await click("Stop filming")
    await watch(0.1, { isTapeRunning: false })
    expect(tape.isClosed, "it's still filming")
  },

  async "filming makes no sound in the room while the sound is off"() {
    await click("Video with sound")
    await watch(3, { gap: 0.2 })
    expect((await tape.finish()).getChannelData(0).every(it => it === 0), "it can be heard")
  },

  async "after a jump, the beat is the new place's, and nothing is heard once it's muted"() {
    const start = await hearTheBand()
    await watch(2.4)
    await click("FETE BOWEL")
    const jump = tape.position
    await watch(2.4)
    await click("Mute")
    await watch(1)
    const times = downbeats(await tape.finish())
    expectBeats(times.slice(0, 5), 5, start)
    expectBeats(times.slice(5), 5, jump)
  },

  async "a page that freezes for a second keeps the beat"() {
    const start = await hearTheBand()
    for (const freeze of [0.3, 0.7, 0.8, 0.9, 1]) {
      await frameAfter(freeze)
      await watch(0.5)
    }

    for (let i = 0; i < 4; i++) {
      await frameAfter(0.25, { lateness: 0.2 })
      await frameAfter(0.02)
    }

    await click("Pause")
    expectBeats(downbeats(await tape.finish()), 14, start)
  },

  async "a tab that's hidden again and again neither loses a beat nor repeats one"() {
    await hearTheBand()
    for (let i = 0; i < 8; i++) {
      await frameAfter(1.3 + 0.1 * i)
      await watch(0.6)
    }

    await watch(showSeconds - 12, { gap: 0.25 })
    const count = downbeats(await tape.finish()).length
    expect(count === finalChordBeat + 1, `heard ${count} beats`)
  },

  async "speakers that are slow to start still get the first beat"() {
    const start = await hearTheBand({ silence: 0.3 })
    await watch(2.4)
    await click("Pause")
    expectBeats(downbeats(await tape.finish()), 5, start)
  },

  async "a jump that's slow to draw doesn't lose its first beat"() {
    await hearTheBand()
    await watch(2.2)
    await click("FETE BOWEL")
    await frameAfter(0.3)
    const jump = tape.position
    await watch(2.4)
    await click("Pause")
    expectBeats(downbeats(await tape.finish()).slice(5), 5, jump)
  },

  async "beats don't pile up while a phone call stops the audio clock"() {
    const start = await hearTheBand()
    await watch(1.3)
    await watch(10 * secondsPerBeat, { isTapeRunning: false })
    await watch(2.2)
    await click("Pause")
    expectBeats(downbeats(await tape.finish()), 7, start)
  },
}

for (const presses of [["Hear the band"], ["Hear the band", "Mute"]]) {
  for (const label of ["Play", "Bake sale", "Video with sound"]) {
    trials[`after ${presses.at(-1)}, ${label} is heard only if the sound is on`] = async () => {
      for (const press of [...presses, "Pause", label]) await click(press)
      await watch(2, { gap: 0.1 })
      const isHeard = (await tape.finish()).getChannelData(0).some(it => it !== 0)
      expect(isHeard === Boolean(button("Mute")), isHeard ? "it can be heard" : "it's silent")
    }
  }
}

// Each is when it comes, how long it lasts, and whether the film has to come through it.
const holdUps = {
  freeze: [[0, 1, true], [0, 5, true], [3, 1, true], [0.2, 2], [3, 1.3], [3, 2], [60, 3]],
  "phone call": [[0, 3, true], [3, 2]],
}

for (const [kind, cases] of Object.entries(holdUps)) {
  for (const [when, seconds, mustBeSaved] of cases) {
    trials[`after a ${kind} of ${seconds} s at ${when} s, a saved film has every beat`] = async () => {
      await click("Video with sound")
      await watch(when, { gap: 0.2 })
      if (kind === "freeze") await frameAfter(seconds)
      else await watch(seconds, { gap: 0.2, isTapeRunning: false })
      if (!mustBeSaved && !(await finishFilming())) return expectFilmAbandoned()
      expect(await finishFilming(), "it wasn't saved")

      // The recorder runs on while the tape doesn't, so that would leave a hole in the tune.
      expect(kind === "freeze" || when === 0, "it was saved with a silence")
      const times = downbeats(await tape.finish(), 2)
      expectBeats(times, finalChordBeat + 1, times[0])
    }
  }
}
