# Reviews

## 2027-01-08, after Keep it to a minute (e0ff005)

**No bug was found.** The page did what README.md says in everything that was tried. Some of the gaps that README.md names can hurt a user, and are listed below.

### What was tried

All of it was on the built page in Chromium, unless it says otherwise.

- **80 everyday announcements,** with the switch off and on: the row, the clock's length, which shows are refused, and every fourth beat's letters, for any that are lost or spell a listed word. Also odd ones, such as `A`, `!!!`, `$1 - $2`, `R&B 'n' 50/50?` and 24 Ws. The slowest edit took about 0.2 s.
- **Videos with the switch on:** aloud, in a hidden tab, with the processor slowed four and six times, and with a 0.9 s freeze at the start. All five lasted 59.3 to 59.4 s and had every beat. A freeze at the end saved nothing and said so. Stopping and filming again worked.
- **The longest show,** of 14:13. Its video has that length, and is 295 MB. Its animated poster took 9 s to make. That poster, and one kept to a minute, had the page's letters at 150 random moments each.
- **Turning the switch 30 times** while the band played aloud lost no beat and doubled none.
- **Changing earlier work:** drawing past the slate's edge, dragging and sliding hazards, removing one that has a line, Undo, setting a line aside and getting it back, Put mine back, Back and reload. A link with a line and the switch on was cut in about 50 places, and said so for all but a bare `?s`.
- **Outside the browser,** 400 generated designs kept their lines or took offers, and came back the same from their links. The orders that the racks go through were searched for 150 announcements, on the four ready-made hills.

### For the owner to decide

Each starts from the first poster, and they're worst first.

1. **People who aren't on the list get word jokes, and some read as abuse.** README.md warns that the lists are short, but SPEC.md has all the jokes fall on gravity and luggage. Should the list be longer, or take in other forms of its words?

   | Announcement | What's picked out and named in the sky |
   |-|-|
   | Synagogue fete | GAS, at 1:08 |
   | Islamic centre | LIARS, at 0:30, and then LIES and NITS. ISLAM and MUSLIM are listed. |
   | Hanukkah party | HURT and RAT. EID and DIWALI are listed. |
   | Trans night | TRASH. GAY and LESBIAN are listed. |
   | Autism awareness | RATS |

2. **While one rack is passing, the rest can spell a listed word.** README.md says that a passing rack doesn't count. But the row under the slate gives no hint of it, and the moment is part of the show that's saved. Should such rolls be avoided?
   - Grape, on Lady Young, at 0:13. The G drops into the near lane, and leaves RAPE standing by itself above it.
   - Shirt shop, at 1:01. The R drops out, and leaves SHI T SHOP.
   - The search also found such rolls for Night shift on Savannah, and for Headcount and Cape Town on Lady Young.
3. **People who are named only in the small print get word jokes.** Live music, with the small print Gay pride 2027, reads VILE MUSIC and EVIL MUSIC on the same slate. Should the small print count?
4. **A file's name can join up a word that the slate keeps apart.** Push-it is saved as pushit.png. Should a mark become a hyphen there?

README.md's open question, on shows of over two minutes, still stands. Happy birthday Robert is refused as it says, and none of the 80 announcements was, on the first poster's road.

## 2027-01-08, a second look at the same code (67e68ff)

**One small bug was found.** This review looked where the one above didn't, and its four questions still stand.

### The bug

**A show that's resumed during the final chord is silent to the end.**

- **Input:** on the first poster, press Hear the band. Press the last FETE BELOW in the row, press Pause when the clock says 1:02, and then press Play.
- **The right answer:** the band goes on rolling the chord, and plays its last stroke at 1:03. SPEC.md says that the players never drop the beat, and ends the show on that chord. The sound does come back after a pause earlier in the show, or in the chord's first beat.
- **What it did:** the picture played on with the sound switched on, but not one note was played. The output measured 0 to the end, where unbroken play peaks at 0.47 on the last stroke. It's the same after scrubbing to anywhere from the chord's second beat to its last stroke, with Keep it to a minute off or on, and after Mute and Hear the band there. That's about a second of each show. Saved files can't be paused as they're made, so they don't meet it.

### What was tried

All of it was on the built page in Chromium, unless it says otherwise.

- **Broken play with the sound on:** pausing, scrubbing and muting around the final chord, measured at the speakers.
- **1,100 announcements** on the four ready-made hills, 700 of them with a listed word hidden across a gap. Every mishap rearranged the racks, and the slowest edit took 0.13 s. Offers were opened for a third of them, and there were always six, within 0.3 s.
- **Lines for a third of those, outside the browser.** Each of the page's lines could be kept. Of 1,095 lines that were set, none spoiled another mishap or had racks roll both ways.
- **Six shuffled lines on 24 racks.** An edit to the small print still took only 0.15 s.
- **Copy a link, through the real clipboard,** with every mark in the announcement and in a line, with curly quotes and dashes, and with spare luggage. Also Back to a drawn hill, with and without the browser's page cache.
- **A sharp peak, a valley, a ramp and a nearly level road,** with up to five signs side by side. Each finished still looked the same as its animated poster with the animation taken out.
- **Emulated screens from 320 to 1024 pixels wide,** with touch to draw a hill and drag a sign. Escape stops the filming.

### For the owner to decide

They're worst first.

1. **A slur that's inside a typed word can be left nearly bare.** Rule 1 only stops it from standing exactly alone, or with an S. Should such a word have to stay inside the word that it was typed in, as one across a gap does?
   - Pakistan day, on Lady Young, reads PAKIAD NASTY at 0:30, with NASTY picked out. Countries aren't on the list of people either, so Nigeria day gets RAGE and NERD.
   - Woggle day, on the first poster, reads WOGG DELAY at 0:18.
2. **On a phone that's held sideways, it's hard to get from drawing to Play.** At 844 by 390 or 667 by 375, Draw your own fills the screen with the slate, and Play is out of sight below it. A swipe on the slate doesn't scroll, even once the hill is drawn, so the way out is a strip of about 20 pixels at each side. Should the slate fit the screen's height there?
3. **On a screen under 358 pixels wide, two buttons stick out,** and the page scrolls sideways. They can still be pressed.
