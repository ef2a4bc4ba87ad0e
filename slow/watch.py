#!/usr/bin/env python3
"""Saves videos and animated posters from the built page, and plays them back in Chromium.

It films in real time, so it needs a machine that isn't busy, and the gate leaves it out:

    stet build && slow/watch.py site/tmp/site
"""
import http.server
import json
import os
import shutil
import signal
import subprocess
import sys
import tempfile
import threading
import time
from pathlib import Path

seconds_per_beat = 0.54


class Handler(http.server.SimpleHTTPRequestHandler):
    def __init__(self, *args):
        super().__init__(*args, directory=served)

    def log_message(self, *args):
        pass


def call(method, session=None, **params):
    """Calls Chromium's DevTools, whose messages each end with a zero byte."""
    request = {"id": 1, "method": method, "params": params, **(session or {})}
    browser.stdin.write(json.dumps(request).encode() + b"\0")
    browser.stdin.flush()
    while True:
        message = b""
        while (byte := browser.stdout.read(1)) not in (b"\0", b""):
            message += byte
        reply = json.loads(message)
        if "id" in reply:
            return reply["result"]


def open_tab(path):
    """The new tab hides the one before it."""
    target = call("Target.createTarget", url=f"http://127.0.0.1:{server.server_port}{path}")
    tab = call("Target.attachToTarget", flatten=True, **target)
    call("Page.bringToFront", tab)
    time.sleep(2)
    return tab


def run(tab, body):
    expression = f"(async () => {{ {body} }})()"
    reply = call("Runtime.evaluate", tab, expression=expression, awaitPromise=True, returnByValue=True)
    assert "exceptionDetails" not in reply, reply
    return reply["result"].get("value")


def click(tab, label):
    buttons = "[...document.querySelectorAll('button')]"
    run(tab, f"{buttons}.find(it => it.textContent.trim() === '{label}').click()")


def wait_for(name):
    deadline = time.monotonic() + 90
    while not (served / name).exists():
        assert time.monotonic() < deadline, f"{name} wasn't saved"
        time.sleep(0.2)


# The strokes and the color of each letter that shows, and where its middle is on the slate.
find_letters = """
  const slate = document.querySelector('svg.slate, :root > svg').getScreenCTM().inverse()
  return [...document.querySelectorAll("path[stroke-width='14']")]
    .filter(path => getComputedStyle(path.parentNode).display !== 'none')
    .map(path => {
      const { e, f } = slate.multiply(path.getScreenCTM())
      return [path.getAttribute('d') + path.getAttribute('stroke'), e, f]
    })
"""


def open_page(is_limited, announcement=None):
    page = open_tab("/")
    click(page, "Pause")
    if is_limited:
        run(page, "document.querySelector('[role=switch]').click()")
    if announcement:
        run(page, f"""
          const field = document.querySelector('#message')
          field.value = '{announcement}'
          field.dispatchEvent(new Event('input', {{ bubbles: true }}))
        """)
    return page


def watch_animated_poster(is_limited):
    page = open_page(is_limited)
    (served / "fete-below.svg").unlink(missing_ok=True)
    click(page, "Animated poster")
    wait_for("fete-below.svg")
    on_the_page = []
    for beat in range(122 if is_limited else 123):
        on_the_page.append(run(page, f"""
          const scrubber = document.querySelector('.transport input')
          scrubber.value = {beat * 8}
          scrubber.dispatchEvent(new Event('input', {{ bubbles: true }}))
          await new Promise(drawn => requestAnimationFrame(() => setTimeout(drawn)))
          {find_letters}
        """))

    # One that's kept to a minute is watched on its second time round.
    start, gap = (59, 59 / 122) if is_limited else (0, seconds_per_beat)
    poster = open_tab(f"/fete-below.svg?{is_limited}")
    for beat, expected in enumerate(on_the_page):
        shown = run(poster, f"""
          const show = document.querySelector(':root > svg')
          show.pauseAnimations()
          show.setCurrentTime({start + beat * gap + 0.001})
          {find_letters}
        """)
        assert len(shown) == len(expected) == len("FETEBELOW"), f"a letter is amiss on beat {beat}"
        for (letter, x, y), (page_letter, page_x, page_y) in zip(shown, expected):
            is_in_place = abs(x - page_x) < 4 and abs(y - page_y) < 4
            assert letter == page_letter and is_in_place, f"a letter differs on beat {beat}"


# Looks at each beat of a video, for how loud it gets and how old its picture is.
sample_video = f"""
  const file = await (await fetch(name)).blob()
  const sound = await new OfflineAudioContext(1, 1, 32000).decodeAudioData(await file.arrayBuffer())
  const video = document.body.appendChild(document.createElement('video'))
  video.src = URL.createObjectURL(file)
  await new Promise(loaded => video.onloadeddata = loaded)
  const beats = []
  for (let time = 1; time < sound.duration - 1; time += {seconds_per_beat}) {{
    video.currentTime = time
    await new Promise(found => video.onseeked = () => setTimeout(found, 50))
    const picture = new VideoFrame(video)
    const samples = sound.getChannelData(0).slice(time * 32000, (time + {seconds_per_beat}) * 32000)
    beats.push([Math.max(...samples), time - picture.timestamp / 1e6])
    picture.close()
  }}
  return beats
"""


def video_extension(page):
    has_mp4 = run(page, "return MediaRecorder.isTypeSupported('video/mp4;codecs=avc1,mp4a.40.2')")
    return "mp4" if has_mp4 else "webm"


def watch_video():
    # This show lasts for 58 beats, and its final chord rings from the 51st to the 54th.
    page = open_tab("/?say=NO&hill=" + "-".join(["300"] * 33))
    click(page, "Video with sound")
    (served / "blank.html").write_text("<body>")
    player = open_tab("/blank.html")
    assert run(page, "return document.hidden")
    name = f"no.{video_extension(page)}"
    wait_for(name)
    levels, ages = zip(*run(player, f"const name = '{name}'; {sample_video}"))
    assert len(levels) >= 55 and min(levels[:52]) > 0.03, "the band falls silent"
    assert max(ages) < 0.3, f"a picture is stuck for {max(ages):.2f} s"


# How long a video's picture and its sound last, and when the iron's downbeats are heard in it.
measure_video = """
  const file = await (await fetch(name)).blob()
  const sound = await new OfflineAudioContext(2, 1, 32000).decodeAudioData(await file.arrayBuffer())
  const video = document.body.appendChild(document.createElement('video'))
  video.src = URL.createObjectURL(file)
  await new Promise(loaded => video.onloadeddata = loaded)
  video.currentTime = 1000
  await new Promise(found => video.onseeked = found)
  return [video.duration, sound.duration, downbeats(sound)]
"""


def watch_minute_video(announcement, beats, gap):
    page = open_page(True, announcement)
    click(page, "Video with sound")
    name = f"{announcement.lower().replace(' ', '-')}.{video_extension(page)}"
    wait_for(name)

    # The listener's clocks and audio context don't matter here, only its ear for the iron.
    listener = (Path(__file__).parent.parent / "test/listen/listener.js").read_text()
    picture, sound, times = run(open_tab("/blank.html"), f"{listener}; const name = '{name}'; {measure_video}")
    assert 59 < picture < 60 and 59 < sound < 60, f"it lasts {picture} s, and its sound {sound} s"
    assert len(times) == beats, f"it has {len(times)} of {beats} beats"
    assert all(abs(it - times[0] - beat * gap) < 0.03 for beat, it in enumerate(times)), times
    return max(picture, sound)


with tempfile.TemporaryDirectory(ignore_cleanup_errors=True) as folder:
    served = Path(shutil.copytree(sys.argv[1], f"{folder}/site"))
    server = http.server.ThreadingHTTPServer(("127.0.0.1", 0), Handler)
    threading.Thread(target=server.serve_forever, daemon=True).start()
    flags = ["--headless", "--mute-audio", "--disable-background-networking", "--remote-debugging-pipe"]
    flags += [f"--user-data-dir={folder}/profile", "--autoplay-policy=no-user-gesture-required"]
    if os.environ.get("STET_NO_BROWSER_SANDBOX"):
        flags.append("--no-sandbox")

    # Chromium takes calls on its descriptor 3, and answers on 4.
    chromium = os.environ.get("CHROME_PATH", "chromium")
    browser = subprocess.Popen(
        ["sh", "-c", 'exec "$@" 3<&0 4>&1 >/dev/null 2>&1', "sh", chromium, *flags, "about:blank"],
        stdin=subprocess.PIPE,
        stdout=subprocess.PIPE,
        start_new_session=True,
    )
    try:
        call("Browser.setDownloadBehavior", behavior="allow", downloadPath=str(served))
        watch_animated_poster(is_limited=False)
        watch_animated_poster(is_limited=True)
        print("Chromium plays the animated poster as the page does: ok")
        watch_video()
        print("a video that's filmed in a hidden, muted tab keeps moving and sounding: ok")
        for show in [("Fete below", 115, 59 / 122), ("Congratulations Samantha", 215, 0.27)]:
            print(f"kept to a minute, {show[0]} has every beat in {watch_minute_video(*show):.2f} s: ok")
    finally:
        os.killpg(browser.pid, signal.SIGKILL)
        browser.wait()
