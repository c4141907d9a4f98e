# Reviews

## 2027-01-08, at d7a57d4

Three bugs, all in how a link opens. No count or verdict was wrong for the day that the page held.

I served the release build as plain files and drove it in Chromium, not on a real phone or with a Chinese font. Below, "the link" is `/?day=m-279-40-30-900-900-900-900-900-65-55-72-92-40-m`.

- I compared 300 random days with a model written apart from the program, favoring ties, arrivals on the hour or too late, qualities of 69 and 70, and each setting's limits. Counts, winners, margins, advice and five visitors' pages all agreed, as did chapter 4 on ten of those days.
- I cut the link at all 48 places, and tried bad escapes, huge numbers, repeated and extra parameters, fragments, copying, reloads, Back and Forward.
- I changed the day and the language while chapter 4 ran, sorted its table, went through the ready-made days with the switch on, ranked by mouse and keys, and played chapter 2 to its end and again.
- I tapped, dragged and scrolled from the sliders and the switch, at widths from 320 to 1280, and tried English and Chinese browsers, with the Chinese text slow and missing.

### Bugs, worst first

**1. On a slower phone, a double tap on "Go straight to chapter 3" replaces the sender's day.**

- Input: open the link on a touch screen of 390 by 800, with Chromium's CPU slowed four times (`Emulation.setCPUThrottlingRate`). Tap the middle of the notice's button twice, 250 ms apart, each for 50 ms. Send the second tap by the clock, without waiting for the page to take the first.
- Right: chapter 3 shows 60, 47 and 8 of 60, with the switch on. README.md says that for half a second after the press the controls ignore a finger, "so that a double tap can't change the day".
- Seen: the second tap chose "The first answer is best". Chapter 3 showed 960, 960 and 886 of 960, with the switch off and no notice. The address became `/?day=q-279-40-30-0-40-120-300-600-95-55-72-92-40-q`, with no new step in the history, so neither a reload nor Back brings the sender's day back.
- How often: 6 of 10 tries. Also 6 of 10 with the taps 150 ms apart, and 7 of 10 at 250 ms with the CPU slowed three times. At full or half speed, 0 of 10 at 250 ms.

**2. `/index.zh.html` opens in English once English has been chosen, even in a Chinese browser.**

- Input: in a browser set to zh-CN, open `/index.zh.html` and press "English". Later, in a new tab, open `/index.zh.html`, with or without a `day`, and with no `lang`.
- Right: Chinese. README.md says that this path "opens the Chinese page", and that with no `lang` a Chinese browser gets Chinese, "even if it was switched to English on an earlier visit". `/` does open in Chinese then.
- Seen: the page is in English, the address gains `lang=en`, and a reload keeps both. A browser set to en-US does the same.

**3. An unknown `lang` isn't ignored: it drops the remembered language.** This one is small.

- Input: in a browser set to en-US, open `/?lang=zh`, and then `/`, which is in Chinese. Now open `/?lang=z`, as a link that lost its last letter would, or `/?lang=fr`. Then open `/` again.
- Right: Chinese both times. README.md says that "any other `lang` is ignored", and that such a browser gets the language that it last used here.
- Seen: English both times.

### For the owner to decide

- A link that loses a digit can open another day with no warning, as README.md says. You accepted that for the eight-number form, where losing just the last character is enough: `/?day=279-40-200-0-10-20-40-3` gives 318, 691 and 489 in place of 180, 692 and 485. In the long form it can change who's best, and the verdict. The link with `92` cut to `9` says that a day is waiting, names Teacher Chen as best, and turns raw score's win into a tie at 60, 60 and 26. Is that worth a check digit in new links?

## 2027-01-08, again, at 7e94d32

Two more bugs, both where a finger that isn't aiming at a slider changes the day. The code is the same as in the review above, and I didn't repeat its three bugs or its model.

I drove the release build in Chromium at full speed, with touch emulated by `Input.dispatchTouchEvent`, and not on a real phone. "The link" is the same as above.

- I scrolled from the sliders at a slant, in an arc and in repeated flicks, stopped a flick with a finger, pinched, and ranked by touch.
- I double-clicked chapter 1's two buttons on eleven sizes of screen, and changed the crowd twenty times running at seven widths, to see whether another control moves under the finger. None that changes the day did.
- I checked chapter 2's narration against its cards at all 960 minutes, and read the Chinese text against the English.
- I tried blocked storage, no clipboard API, Arabic, German and Hindi browsers, high contrast, a screen 300 high, links with values between a slider's steps, and 300 changes in a row. I froze the tab during chapter 4, and ran it past crowd no. 9999.

### Bugs, worst first

For both, open the link on a touch screen of 390 by 800, tap "Go straight to chapter 3", and wait a second. Chapter 3 shows 60, 47 and 8 of 60, and raw score wins.

**1. Stopping a scroll with a finger moves the slider that's passing under it.**

- Input: flick up from (195, 600), in seven moves of 30 px, 16 ms apart, and lift. 200 ms later, while the page is still gliding, put a finger down at (150, 400) for 80 ms to stop it.
- Right: the page stops, and the day is unchanged. README.md says that scrolling over a slider doesn't move it. The browser doesn't take this touch for a tap: it sends no click, and the same touch on a button does nothing.
- Seen: Little Bao's arrival jumped from 23:00 to 13:40. The counts became 9, 9 and 26 of 60, the trial won, and chapter 4's results were cleared. The address became `/?day=m-279-40-30-900-340-900-900-900-65-55-72-92-40-m`, and neither a reload nor Back brings the sender's day back.
- How often: the day changed in 9 of 10 tries, once by Ah Fei's arrival instead. With the finger at 20 heights from 150 to 625, it changed in 12, sometimes by a quality.

**2. Pinching to zoom over the sliders changes the day, and doesn't zoom.**

- Input: scroll Auntie Ding's arrival to the middle of the screen. Put one finger on the middle of her track and, 20 ms later, one on the middle of Ermao's. Spread them straight up and down, 60 px each, and lift.
- Right: the day is unchanged, and the page zooms, as it does for a pinch on the names or the charts. README.md says that a tap or a sideways drag moves a slider, and this is neither.
- Seen: no zoom, and both arrivals jumped from 23:00 to 16:00. The counts became 480, 480 and 417 of 480, a tie, and the address became `/?day=m-279-40-30-900-900-900-480-480-65-55-72-92-40-m`.
- How often: 5 of 5 tries. A diagonal pinch at 20 heights over the qualities and arrivals changed the day in 15, and zoomed in the other 5. One finger on a slider is enough, and the settings' sliders do it too.

### For the owner to decide

- In a high-contrast theme (`forced-colors: active`), chapter 2's "How far each visitor read" is blank, and its legend and chapter 3's have no symbols. The counts and the verdict can still be read. Nothing promises that mode. Should the page support it?
