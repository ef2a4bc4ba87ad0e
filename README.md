# Uphill with the Band

This is a web page for making posters. Each letter of your announcement becomes a steelband's wheeled rack, with pans, a player and a phrase of the tune, and supporters push it up a hill. Racks get away, so FETE BELOW becomes FETE BOWEL, and the tune is rearranged to match. It's all put right on the final chord. You can save the result as a still, an animated poster or a video.

## Make a poster

Run this in the project's folder, and open http://127.0.0.1:8080.

    stet run --watch

The page opens on its first poster, which has a sleeping dog and a snack cart in the road.

1. Under Announcement, type `Garden party`. Under Small print, type `Sunday 3 pm`.
2. Press **Paramin** for a steep hill, and **Pothole** to put one more thing in the way.
3. Press **Hear the band** to play the show with its sound. The row under the slate lists its four mishaps, which are DANGER PARTY, ANGRY DEPART, GNAT RDEPARY and RAGE DNPARTY.
4. Press **Finished still**. Your browser saves `garden-party.png`, with the band at the top and the words spelled right.

The page is written in Stet, whose pages are experimental, and it has been tried only in Chromium. It needs a screen that's at least 358 pixels wide.

## What is proved, and what is only tested

The proofs are about the show as it's worked out: where the racks stand, which word is picked out, and which notes are due. They hold for every show. They take Stet's libraries on trust, and assume that memory doesn't run out.

### Proved

- **Every design gets a show.** Working it out always finishes, and neither that nor working out a beat's notes can crash.
- **No letter is added or lost.** Words that fit and can be chalked are accepted, with the letters that were typed, in order. The racks always carry exactly the announcement's letters.
- **Racks keep apart.** Even in a roll, any two are a whole place apart along the road, or a whole lane apart across it. Between the points that define it, the hill is never steeper than 3 in 5.
- **The message arrives.** Every show ends with the final chord, the racks in order and the middle of the band at the end of the climb. The order only changes by a roll or a haul, and the band never backs down. None of the hill's points is above its summit.
- **The players never drop the beat.** The iron, which keeps time, has a stroke due on every beat up to the final chord, and every note is due within its own beat. In unbroken play at any pace, beats are queued once each, in order, and at least two ahead of the picture.
- **Phrases sound in the order that the racks stand.** Whenever the band sets off, the lead pans are given each rack's pitches from left to right, a rack to a beat. Different letters never have the same phrase.
- **Each mishap says what it should.** Gravity and each hazard have one, and a hazard's begins with a rack at its spot. It spells your line if that's accepted, and picks out your word unless the announcement now has it. Otherwise it says what the page planned. A word that's picked out is always one that the racks spell.
- **A show that's kept to a minute fits in one.** It gets the pace that [its rule](#keep-it-to-a-minute) gives, and is only refused if it's over two minutes long. Its animated poster loops within the minute too, with every beat. A length in tenths of a second is rounded up.
- **No listed word is brought out.** The four rules of [What it won't say](#what-it-wont-say) hold for words just as they're listed, where they're spelled, stand alone or are picked out. The one exception is a band that no rack at all could leave.

### Only tested

Drawing the show, sounding it and saving it are only tested, and that includes their not crashing.

- **The picture.** Each letter is drawn once, with its player and with spaces between the right words. Letters don't overlap, fade, shrink away, leave the slate or get covered, and only the O tips past 45°. They keep clear of the bunting, the banner, the commentary and the small print, and those last two stand out in front of all that moves. The hill follows what was drawn, and the climb ends on its summit.
- **The sound.** Each beat is heard once and on time, through a slow frame, a resumption or a change of pace, and so is the final chord. How a phrase is composed, its timing within the beat and the tune's later rounds are tested too. The pan's pitch and loudness are measured, but nobody has yet judged it by ear.
- **The files.** Each letter can be read back from a still's pixels, and the animated poster has the page's letters on every frame. The page, the clock, the sound and the files all use the pace that's worked out. A video's length isn't proved. It's checked as it's filmed, and a show's length is checked again as each animated poster or video is begun.
- **The jokes.** The search finds real, unfortunate words, and plans the same whatever lines are set. Old links rely on it, so 150 shows are compared with a record. Who a joke falls on isn't proved, beyond the four rules.
- **Your lines.** The tests cover reading, accepting and refusing a line, choosing its word, the offers, the fewest rolls, Undo and the address.
- **The edges of what it won't say.** The proofs leave out a final S, words that a mark splits or that are left pale, DIE, KILL and IED, and how letters are cut into words. Tests also show that the rules refuse no more than they say, and leave a show its mishaps and real words. The slate, the row and the sky pick out no word of their own.

## The rules

### The words

An announcement has up to 24 characters, and the small print has up to 48. The band can chalk A to Z, 0 to 9 and `! ? . , ' : - / & $`. Anything else, even an accent, is refused with a message, and nothing can be saved until it's mended. After a suggestion, Put mine back returns to what was typed.

A letter's shape decides how it misbehaves, and gives the outline of its phrase. O spins, C and U rock, T and F teeter, A and H walk, S and Z weave, E and L slide, I bounces, and M and W take five people to stop. A space is the luggage trolley, which is a rest in the tune and can roll away too.

### The hill and its mishaps

You can drag across the slate to draw a hill, pick one, or shape one with nine sliders, which a keyboard can work. Cliffs are cut back to a steep road, a level stroke is given a slope, and a hill that peaks on the left is turned round. On a phone that's held sideways, the slate shrinks so that it and Play are on the screen together.

You can put up to five hazards in the way, and move them by their signs or sliders. Each causes a mishap, and gravity always causes one more. Racks go one at a time, back on a climb and forward in a dip, and a steeper road lets more of them go in one mishap. The page knows about 2,000 English words, and scrambles the announcement anyway if none fits.

Undo covers the hill, the hazards, and setting a line or handing it back. It doesn't cover Keep it to a minute.

### Playing

You can play the show or scrub through it, and the row under the slate goes to each mishap. The sound is off until you press Hear the band. After a pause, a scrub or Mute it goes on from where the picture is, even in the final chord.

A freeze of up to 1.08 seconds, which is two beats at the usual pace, doesn't disturb the beats. After a longer one, or in a hidden tab, the band waits and then goes on from the next beat. If the audio clock stops, as for a phone call, the sound rejoins the picture afterward.

### Setting a mishap's line

A mishap's line is what it makes the poster say. The row names each mishap's cause, and marks the lines that are yours. Press a cause to keep the present line, take an offer, write your own, or hand the mishap back to the page.

There are up to six offers. They differ from each other and from the show's lines, and those that are all real words come first. Their search isn't exhaustive, and only runs when you press a cause. A line that's kept or taken stays just as it was shown, with its picked word.

A line that you write is read as an announcement is.

- It has exactly the announcement's letters, digits and marks, and differs from it. As you type, the page lists those that are left over, and those that the band hasn't got.
- It may have fewer spaces, but not more. Spare luggage waits at the back of the band, which is the left.
- Its longest word that isn't one of the announcement's is picked out and named in the sky, even if the page doesn't know it. The leftmost wins a tie. You can pick another such word, or none.
- It's refused if it breaks a rule of [What it won't say](#what-it-wont-say), or if no way to it is found that keeps them.
- A refusal says why, without repeating a hurtful word, and leaves the show as it was. It never depends on the hill or the hazards.

In the show, the crew first puts the announcement right. Your line then takes as many rolls as it needs, even on a gentle road, and the tune is heard whole in its order. Long lines make long shows, of up to about 14 minutes at the usual pace. A mishap that's left to the page says just what it would with no lines set, even if that takes more rolls.

No rack rolls twice or against the slope on the way to a line, except to avoid what the poster won't say. If every rack that could go first is already past the trouble, another gets away and is put back. The search for a way tries 500 orders. If hurtful words block all of those that suit the slope, the racks take the way by which the line was accepted, which may break up each word that hides one and mend it last.

A line belongs to its hazard, or to gravity. It survives a new hill, moves with the hazard, goes when that's removed, and comes back with it on Undo.

If the announcement changes so that a line would be refused, the row shows it as set aside, and the page chooses instead. Saving still works. The line is in no link or file, so a reload loses it, but otherwise it returns when it fits again. If a line still fits but its picked word has become one of the announcement's, its longest new word is picked meanwhile.

### Saving

You can save a PNG of the finish or of any moment, a silent SVG that loops, or a video with sound. A file's name drops marks, so Mini-golf is saved as minigolf.png.

The animated poster holds the finish for six more beats before it loops. A program that can't animate it shows the finished poster.

A video has a short lead-in, and takes as long to record as the show lasts. It's only heard meanwhile if the sound is on. It can't wait as the page does, so a freeze that's too long, or a stopped audio clock, ends the filming with a message, and nothing is saved.

### Keep it to a minute

This switch is off at first. With it on, a show of more than 59 seconds is played faster, by just enough to last 59, but never more than twice as fast. A shorter show keeps its pace. The pace is even from start to end, and follows any change to the design. The page, the video and the animated poster all have it, and the clock shows the real time, rounded down. The pans keep their pitch, and the jokes and the stills don't change.

- Turning the switch stays at the same moment of the show, playing or paused. It can't be turned while a video or an animated poster is being made.
- An animated poster that's played faster loops as it ends. Any other holds its finish for as many of the six beats as fit in the minute.
- Filming stops after 59.5 seconds at the latest. If the page is held up so that the video would pass the minute, or lose some of its final chord, nothing is saved and the page says so.
- A show of 1:58 to 2:00 lasts between 59 and 60 seconds, and can still be saved. Its video loses up to a second of the finished poster, after the chord's last stroke.
- A longer show is never cut off, so its video and its animated poster can't be saved until it's shortened or the switch is off. Its stills and its link still can. The page says so, and gives its length rounded up to a tenth of a second, as in 1:00.5 for Happy birthday Robert.

### The address

The page's address holds the whole design, with your lines, their picked words and the switch, so a link or a reload brings back the same show. A link that doesn't mention the switch opens with it off. An address that already has the design stays as it was written, so turning the switch on and off leaves no trace.

A link that's been cut short, or has a line that would be refused, opens the first poster and says so, because half an announcement could pass for the whole. If it has a line or the switch is on, it ends in `&end=1`, so even the loss of a digit shows. Any other link can lose the last digit or two of its hill unnoticed.

### What it won't say

**These rules rest on two short English lists, so watch a show before you share it.** They hold on the page and in all that's saved, whoever set the line. The first three cover every order that the racks stop in, between two rolls and during the haul back too. Only the fourth covers the band while a rack is passing.

A word is a run of letters. `$`, `0` and `1` don't count as letters, so Pies $1 can read EPIS $1. A word was typed if it's one of the announcement's. It's set apart if it stands alone, even with a mark splitting it, as in A-PE, or if it's picked out or left pale beside one that is. A final S makes no difference to whether a word is on a list.

1. **The racks never spell a new hurtful word,** even inside another word or across a space, a digit or a mark. The list has slurs, APE and the common swear words. If the announcement's own letters spell one, as in GRAPE, it's never set apart or named. A word that was typed is always allowed.
2. **A hidden hurtful word stays in the words that hide it.** That's one that wasn't typed, but is inside a typed word or across a gap. The racks may spell it only where those words stand whole and in order, with the same gaps, though other racks may stand on either side. So Disco on Friday can read YDISCO ON FRIDA, or DISCO OAF NRIDY, where the word is gone, but not SIDCO ON FRIDAY. Movie night can read MOVE INIGHT or MOVIE THING, but not VOMIT ENIGH.
3. **No word joke is made about people.** A short list of peoples, faiths and their occasions is in site/src/rules/words/people.txt. None of those is set apart or named unless it was typed, so NEW MOON doesn't become WOMEN ON. An announcement that has one takes no lines, and has no word picked out or named. Nor does any word of three letters or more that the page knows stand alone in it, unless it was typed. For this the page also knows DIE, KILL and IED, which is one roll from EID.
4. **A passing rack leaves no hurtful word behind,** in a roll or a haul. The rest of the band is read with a space for that rack: where it leaves, at each place that it passes, and where it stops. Each time, the rest has to keep rule 1. So neither the G nor the R leaves GRAPE, and the R doesn't leave SHIRT.

These rules cost no mishap, and the tune is still rearranged, even if that repeats a scramble. Where jokes are allowed, a show gets real words if the rules leave any, even if one rack has to roll first to make way. A rack with nowhere to stop gets away and is put back. If none of the racks that could meet a trouble may leave, one of them is only jolted, and a rack further up gets away.

The rules can't promise that a show won't offend.

- Nothing checks that the lists are complete. The list of people has ISLAM but not ISLAMIC, so Islamic centre gets word jokes.
- The small print isn't read, so people who are named only there don't stop the word jokes.
- A file's name can join up a word that a mark hides.
- While a rack is passing, the rest can name people, or show more of a hidden word, so long as that doesn't stand alone.
- If no rack at all could leave, one still gets away and is put back, whatever that leaves behind. No such announcement is known.

## The code

    stet prove           # proves the claims
    stet test            # runs the tests, some of them in Chromium
    stet test --scripts  # also listens to the built page, which needs Python 3.10
    stet build && slow/watch.py site/tmp/site   # plays saved files back

The code is all in site/src. A design gives a show, and a show and a time give a frame, so scrubbing and every kind of saving use the same drawing.

It keeps to these names. An *order* is how the racks stand, and a *spelling* is what they then say. A *way* is the rolls from the announcement to another order, and a *plot* is a way with its picked word. A *joke* is a line that someone has set, with its picked word. The *runner* is the rack that rolls, and the *culprit* is the one that meets the trouble.

- **rules/** has most of the claims, and no vars or views. Start at script.stet, and then show.stet.
  - plan.stet has what the page would say by itself, and director.stet stages that with the lines that are set.
  - mischief.stet searches the lists in words/ for each mishap. It weighs proposals from proposal.stet, which appeal.stet scores, and setting.stet says which rack may go first.
  - jokes.stet judges a line, wayfinding.stet finds its rolls, and offers.stet suggests others.
  - tact.stet has the four rules of what it won't say, and says which check to call. It uses sensitive.stet for the lists, hidden.stet for rule 2 and passing.stet for rule 4. manners.stet proves that every show keeps them.
  - pace.stet says how fast a show is played, and link.stet reads and writes the address.
- **picture/** turns a show into chalk marks, starting at frame.stet. clearance.stet keeps the band clear of the titles.
- **sound/** builds the pans from sine waves, and plays the score. cues.stet says when, and has the other claims.
- **saving/** makes the files. schedule.stet says when a film stops, and when it's thrown away.
- **views/** is the page, and the files beside app.stet hold its state.

Tests share three files of helpers. rules/samples.tests builds designs, rules/passerby.tests reads shows with its own models of the four rules, and reading.tests works the page. The models and the spec functions stay separate from the code that they check.

test/listen.py records the built page's sound in Chromium, on clocks that it moves by hand, and finds the first poster's beats in the samples. test/minute.sh does the same with the switch on, and times each film. test/chord.sh resumes the sound at each notch around the final chord.

slow/watch.py plays the first poster's SVG in Chromium, with the switch off and on, while other shows' SVGs are only played by a model of a browser. It also decodes one video that it films in a hidden tab, and measures two that are kept to a minute. It runs in real time, so the gate leaves it out.

Of Stet's parts, the page uses the look, icons, toasts, dialog and extra/undo. It leaves extra/sortable, since hazards have places and not an order, and extra/gestures, since nothing is panned or pinched. It leaves menus, tabs, tooltips and shortcuts too, since every control fits on one screen with its name.
