# Uphill with the Band

A poster maker. Each letter of your announcement becomes a steelband's wheeled rack, with pans, a player and a phrase of the tune, and supporters push it up a hill. Racks get away. FETE BELOW becomes FETE BOWEL, and the tune is rearranged to match. It's all put right on the final chord.

    stet run --watch     # serves it at http://127.0.0.1:8080
    stet prove           # proves the claims
    stet test            # runs the tests, some of them in Chromium
    stet test --scripts  # also listens to the built page, which needs Python 3.10
    stet build && slow/watch.py site/tmp/site   # plays saved files back

It's written in Stet, whose pages are experimental, and it has been tried only in Chromium. It needs a screen that's at least 358 pixels wide.

## Using it

1. **Type an announcement** of up to 24 characters, and small print of up to 48. The band can chalk A to Z, 0 to 9 and `! ? . , ' : - / & $`. Anything else, even an accent, is refused with a message, and nothing can be saved until it's mended. After a suggestion, Put mine back returns to what was typed.
2. **Drag across the slate to draw a hill,** or pick one, or shape one with nine sliders, which a keyboard can work. Cliffs are cut back to a steep road, a level line is given a slope, and a hill that peaks on the left is turned round. On a phone that's held sideways, the slate shrinks so that it and Play are on the screen together. A steeper road lets more racks go at once, and in a dip they roll forward.
3. **Put up to five things in the way,** and move them by their signs or sliders. Each causes a mishap, and gravity always causes one more.
4. **Play or scrub.** The sound is off until you press Hear the band, and after a pause, a scrub or Mute it goes on from where the picture is, even in the final chord. The row under the slate goes to each mishap, and lets you set its line.
5. **Save it** as a PNG of the finish or of any moment, a silent SVG that loops, or a video with sound, which takes as long to record as the show lasts, and is only heard meanwhile if the sound is on. A program that can't animate the SVG shows the finished poster. The page's address holds the whole design, so a link or a reload brings back the same show. A link that's been cut short opens the first poster and says so, because half an announcement could pass for the whole.

A letter's shape decides how it misbehaves, and gives the outline of its phrase. O spins, C and U rock, T and F teeter, A and H walk, S and Z weave, E and L slide, I bounces, and M and W take five people to stop. A space is the luggage trolley, which is a rest in the tune and can roll away too.

## Setting a mishap's line

The row under the slate names each mishap's cause, and marks the lines that are yours. Press the cause to set its line.

**Choose one.** Keep the present line, take one of up to six offers, or hand the mishap back to the page. The offers differ from each other and from the show's lines, and those that are all real words come first. A line that's kept or taken stays just as it was shown, with its picked word. The search isn't exhaustive, and only runs when you press a cause.

**Or write one.** It's read as an announcement is.

- It has exactly the announcement's letters, digits and marks, and differs from it. As you type, the page lists those that are left over, and those that the band hasn't got.
- It may have fewer spaces, but not more. Spare luggage waits at the back of the band, which is the left.
- Its longest word that isn't one of the announcement's is picked out and named in the sky, the leftmost on a tie, even if the page doesn't know it. You can pick another such word, or none. A word is a run of letters.
- The rules in the next section hold for your lines too, and only the announcement's words count as typed. A line is also refused if no allowed way to it is found, which counts what each rack leaves behind as it passes. An announcement that names people takes no lines, chosen or written.
- A refusal says why, without repeating a hurtful word, and leaves the show as it was. It never depends on the hill or the hazards.

**In the show,** the crew first puts the announcement right. Your line then takes as many rolls as it needs, even on a gentle road, and the tune is heard whole in its order. Racks go one at a time, back on a climb and forward in a dip. None rolls twice or against the slope, except to avoid what the poster won't say, or to meet the trouble: if every rack that could go first is already past it, another gets away and is put back. The search for a way tries 500 orders, and if hurtful words block all of those that suit the slope, the racks take the way by which the line was accepted. That way may break up each word that hides one, and mend it last. Long lines make long shows, of up to about 14 minutes at the usual pace. A mishap that's left to the page says just what it would with no lines set, even if that takes more rolls.

**A line belongs to its hazard, or to gravity.** It moves with the hazard, goes when that's removed, and survives a new hill. Undo covers setting a line and handing it back, and restores a removed hazard with its line.

**If the announcement changes** so that a line would be refused, the row shows it as set aside, and the page chooses instead. Saving still works. The line is in no link or file, so a reload loses it, but otherwise it returns when it fits again. If a line still fits but its picked word has become one of the announcement's, its longest new word is picked meanwhile.

**The address** holds your lines and their picked words. A link that's cut short, or has a line that would be refused, opens the first poster and says so. With Keep it to a minute off, a link with no lines is written and read as it always was, so it can still lose the last digit or two of its hill unnoticed.

## Keeping it to a minute

The switch under Save it is off at first. With it on, a show of more than 59 seconds is played faster, by just enough to last 59, but never more than twice as fast. A shorter show keeps its pace. The pace is even from start to end, and follows any change to the words, the hill, the hazards or your lines. The page, the video and the animated poster all have it, and the clock shows the real time. The pans keep their pitch, and the jokes and the stills don't change.

- **Turning it on or off** stays at the same moment of the show, playing or paused. Undo doesn't cover it. It can't be turned while a video or an animated poster is being made.
- **The animated poster** usually holds the finish for six more beats before it loops. With the switch on, a show that's played faster loops as it ends, and any other holds for as many of the six as fit in the minute.
- **The video** has a short lead-in, and filming stops after 59.5 seconds at the latest. If the page is held up so that the video would pass the minute, or lose some of its final chord, nothing is saved and the page says so.
- **A show of 1:58 to 2:00** lasts between 59 and 60 seconds at twice the speed, and can still be saved. Its video loses up to a second of the finished poster, after the chord's last stroke.
- **A longer show** plays at twice the speed, and is never cut off. Its video and its animated poster can't be saved until it's shortened or the switch is off, but its stills and its link can. The page says so, and gives its length rounded up to a tenth of a second, as in 1:00.5 for Happy birthday Robert. The clock rounds down.
- **The address** holds the switch. While it's on, the address ends in `&end=1`, so a link that has lost even a digit opens the first poster and says so. Turn the switch off, and the address is what it would have been without it. Older links open with it off.

## What it won't say

A word here is a run of letters. `$`, `0` and `1` don't count as letters, so Pies $1 can read EPIS $1. The first three rules cover every order that the racks stand in, between two rolls and during the haul back too, and only the fourth covers the line while a rack is passing. All four hold on the page and in all that's saved.

1. **The line never spells a hurtful word,** even inside another word or across a space, a digit or a mark. The list has slurs, APE and the common swear words. If the announcement's own letters already spell one, as in GRAPE, it's never set apart, picked out or named, with or without a final S. A word that was typed is always allowed.
2. **A hidden hurtful word stays in the words that hide it.** That's one that wasn't typed as a word, but is inside a typed word, or across a space, a digit or a mark. The line may spell it only where the typed words that spell it stand whole and in order, with the same gaps. Other racks may stand on either side. So Disco on Friday can read YDISCO ON FRIDA, or DISCO OAF NRIDY, where the word is gone, but not SIDCO ON FRIDAY. Movie night can read MOVE INIGHT or MOVIE THING, but not VOMIT ENIGH. There's still a mishap at each hazard and for gravity, even if that repeats a scramble. It still gets real words where the rules leave any, even if one rack has to roll first to make way.
3. **An announcement that names people gets no word jokes.** That's one with a word, with or without a final S, from a short list of peoples, faiths and their occasions, in site/src/rules/words/people.txt. The small print doesn't count. Racks still get away at each hazard and for gravity, and the tune is still rearranged, even if that repeats a scramble. But no word is picked out or named, and no word of three letters or more that the page knows stands alone, unless it was typed. For this rule it also knows DIE, KILL and IED, which is one roll from EID.
4. **A passing rack leaves no hurtful word behind,** in a roll or a haul. The rest of the line is read with a space for that rack: where it leaves, at each place that it passes, and where it stops. In none of those readings may it spell a hurtful word that the announcement doesn't spell, even across a gap, or have one standing alone, with or without a final S, that wasn't typed so. So neither the G nor the R leaves GRAPE, and the R doesn't leave SHIRT. If none of the racks that could meet a trouble may leave, one of them is only jolted, and a rack further up gets away. **If no rack at all could leave the line, one still gets away and is put back,** whatever that leaves behind. No such announcement is known.

No other announcement is made to name people, either. A word from that list is never set apart, picked out or named unless it was typed, so NEW MOON doesn't become WOMEN ON.

A word also counts as set apart if only a mark splits it, as in A-PE, or if it's left pale beside a word that's picked out. One that a mark splits counts as standing alone for rule 4 too. If these rules leave a rack nowhere to stop, it gets away and is put back where it was. A saved file's name drops marks, so Mini-golf is saved as minigolf.png.

**The lists are short and English, so watch a show before you share it.**

## Its rules

The proofs are about the show as it's worked out: where the racks stand, which word is picked out, and which notes are due. They hold for every show, whoever set its lines. **Drawing the show, sounding it and saving it are only tested.**

| Rule | Proved | Only tested |
|-|-|-|
| Every design gets a show. | For any accepted announcement, hill and hazards, working out the show finishes without a crash. Working out a beat's notes never crashes either. | That drawing and saving don't crash. |
| No letter is added or lost. | An announcement or small print that fits and can be chalked is accepted, with the letters that were typed, in order. The racks always carry exactly the announcement's letters. | That spaces fall between the right words. That the page draws each letter once, that each can be read back from a still's pixels, and that the animated poster has the page's letters on every frame. |
| No letter is made unreadable. | Even in the middle of a roll, any two racks are at least a whole place apart along the road, or a whole lane apart across it. Between the points that define it, the hill is never steeper than 3 in 5. | That the letters, as they're drawn and as they wobble, don't overlap, fade, shrink away, leave the slate or get covered, and that only the O tips past 45°. That they keep clear of the commentary, the bunting, the banner and the small print. That the commentary and the small print are in front of all that moves, and stand out from it. |
| The message reaches the top, correctly spelled, on the final chord. | Every show ends with the final chord, the racks in order, and the middle of the band at the end of the climb. On the way, the order only changes by a roll or a haul, and the band never backs down the road. None of the hill's points is higher than its summit. | That the climb ends on that summit, that the chord's notes come on their beats, and that the hill follows the line that was drawn. |
| The players never drop the beat. | The iron, which keeps the band's time, has a stroke due on every beat up to the final chord. Every note, the chord's too, is due within its own beat. In unbroken play, beats are queued for the speakers once each, in order, and at least two ahead of the picture, at any pace. | That each beat is then heard once and on time, on the page and in a video. That a sound which is resumed plays all that's left, and nothing twice. That a slow frame doesn't break the play, and that notes already queued aren't lost or doubled when the pace changes. That every letter always has its player. |
| Phrases sound in the order that the racks stand. | Whenever the band sets off, spelled rightly or not, the lead pans are given the pitches of every rack's phrase, from left to right, a rack to a beat. Different letters never have the same phrase, so every misspelling is a new arrangement. | The tune's later rounds, which go on through rolls and hauls. Each note's time within its beat, and how a phrase is composed. |
| The jokes fall on gravity and luggage. | A word that's picked out is one that the racks really spell. Who a joke falls on isn't proved, beyond the last three rows. | That the search finds real, unfortunate words. It knows about 2,000 English words, and scrambles the message anyway if none fits. |
| A line that's accepted is spelled at its own mishap. | Gravity and each hazard have a mishap, and a hazard's begins with a rack right at its spot. If your line for it is accepted, the rolls end in exactly that line, with any spare luggage behind. Your word is picked out, unless it has become one of the announcement's. An announcement that names people accepts no line. | That a line which fits is accepted, whatever the hill and the hazards, and that a refusal gives the right reason. Reading a line, and choosing its word. The offers. That racks take the fewest rolls, with the slope and once each. Undo, the address, and that the row and the saved files show the line. |
| Mending one joke never spoils another. | A mishap with no accepted line has the spelling and the picked word that the page planned for it. | That the page plans the same whatever lines are set, and that with none, 150 shows are just as they were before lines could be set. |
| With the switch on, nothing that's saved lasts over a minute. | A show of over 59 seconds is given the pace that makes it last exactly 59, or twice the usual pace if that's not enough. A shorter show, or any with the switch off, keeps the usual pace. With it on, only a show of over two minutes is refused. Any other fits in a minute at its pace, and so does its animated poster's loop, with every beat in it. A length in tenths of a second is rounded up. | That the page, the clock, the sound and the files use that pace and that loop, that a refusal gives that length, and that the pitches, the jokes and the stills don't change. Turning the switch in play, and the address. A video's length isn't proved: the filming is timed, and one that runs over isn't saved. |
| No hurtful word is spelled. | The racks never stop in an order that spells a listed word, unless the announcement's letters already did. Unless it was typed as a word, it's then spelled only where the typed words that spell it still stand whole, as they were typed. No listed word stands alone or is picked out, unless it was typed as a word. | Words that a mark splits, or that are left pale. That rule 2 above refuses no more than it says, and leaves a show its mishaps and real words. |
| A passing rack leaves no hurtful word behind. | At each place that a rack leaves, passes or stops at, in a roll or a haul, the rest of the line spells no listed word that the announcement's letters didn't, and has none standing alone that wasn't typed as a word. The one exception is a rack that's put straight back, where no rack at all could leave. | Words that a mark splits. That this refuses no more than rule 4 says, so that the exception isn't taken needlessly, and that it leaves a show its mishaps and real words. |
| No word joke is made about people. | No word from the list of people is picked out, and none stands alone unless it was typed. If the announcement has one, no word at all is picked out, and no word of three letters or more that the page knows stands alone, unless it was typed. | DIE, KILL and IED. That the racks are still rearranged, and that the slate, the row and the sky pick out no word of their own. |

**The last three rules can't promise that a show won't offend.**

- They know only two short lists, and nothing checks that those are complete. The list of people has ISLAM but not ISLAMIC, so Islamic centre gets word jokes.
- They don't read the small print, so people who are named only there don't stop the word jokes.
- They don't stop a file's name from joining up a word that a mark hides, since the name drops marks.
- While a rack is passing, the rest can name people, or show more of a word that the announcement hides, so long as that doesn't stand alone.
- They're proved for words just as they're listed. A final S, and how a line is cut into letters and words, are only tested.

The proofs take Stet's libraries on trust, and assume that memory doesn't run out. Only two things rest on a check as the page runs. A video is checked as it's filmed, for a hold-up and for running past its minute. And a show that's too long has its buttons disabled, and is checked again as each file is begun.

test/listen.py records the built page's sound in Chromium, on clocks that it moves by hand, and finds the first poster's beats in the samples. test/minute.sh does the same with the switch on, and times each film. test/chord.sh resumes the sound at each notch around the final chord. A freeze of up to 1.08 seconds, which is two beats at the usual pace, doesn't disturb the beats. After a longer one, or in a hidden tab, the band waits and then goes on from the next beat, and if the audio clock stops, as for a phone call, the sound rejoins the picture afterward. A video can't wait, so a longer freeze or such a stop ends the filming with a message, and nothing is saved.

slow/watch.py plays the first poster's SVG in Chromium, with the switch off and on. It decodes one video that it films in a hidden tab, and measures two that are kept to a minute. It runs in real time, so the gate leaves it out. Other shows' SVGs are played by a model of a browser. The pan's pitch and loudness are measured, but nobody has yet judged it by ear.

## The code

It's all in site/src. A design gives a show, and a show and a time give a frame, so scrubbing and every kind of saving use the same drawing.

- **rules/** has most of the claims, and no vars or views. Start at script.stet, and then show.stet. plan.stet has what the page would say by itself, and director.stet stages that with the lines that are set. jokes.stet judges a line, wayfinding.stet finds its rolls, and offers.stet suggests others. pace.stet says how fast a show is played. mischief.stet searches the lists in words/, and only proposes moves. tact.stet says what they may spell, with gaps.stet for a word that the announcement hides, and passing.stet for a rack that's on its way.
- **picture/** turns a show into chalk marks, starting at frame.stet. clearance.stet keeps the band clear of the titles.
- **sound/** builds the pans from sine waves, and plays the score. cues.stet says when, and has the other claims.
- **saving/** makes the files.
- **views/** is the page, and the files beside app.stet hold its state.

Of Stet's parts, it uses the look, icons, toasts, dialog and extra/undo. It leaves extra/sortable, since hazards have places and not an order, and extra/gestures, since nothing is panned or pinched. It leaves menus, tabs, tooltips and shortcuts too, since every control fits on one screen with its name.
