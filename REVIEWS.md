# Reviews

## 2027-01-08, at d7a57d4

Three bugs, all in how a link opens. No count or verdict was wrong for the day that the page held.

I served the release build as plain files and drove it in Chromium, not on a real phone or with a Chinese font. Below, "the link" is `/?day=m-279-40-30-900-900-900-900-900-65-55-72-92-40-m`.

- I compared 300 random days with a model written apart from the program, favoring ties, arrivals on the hour or too late, qualities of 69 and 70, and each setting's limits. Counts, winners, margins, advice and five visitors' pages all agreed, as did chapter 4 on ten of those days.
- I cut the link at all 48 places, and tried bad escapes, huge numbers, repeated and extra parameters, fragments, copying, reloads, Back and Forward.
- I changed the day and the language while chapter 4 ran, sorted its table, went through the ready-made days with the switch on, ranked by mouse and keys, and played chapter 2 to its end and again.
- I tapped, dragged and scrolled from the sliders and the switch, at widths from 320 to 1280, and tried English and Chinese browsers, with the Chinese text slow and missing.

### Bugs, worst first

**1. On a slower phone, a double tap on "Go straight to chapter 3" replaces the sender's day.**

- Input: open the link on a touch screen of 390 by 800, with Chromium's CPU slowed four times (`Emulation.setCPUThrottlingRate`). Tap the middle of the notice's button twice, 250 ms apart, each for 50 ms. Send the second tap by the clock, without waiting for the page to take the first.
- Right: chapter 3 shows 60, 47 and 8 of 60, with the switch on. README.md says that for half a second after the press the controls ignore a finger, "so that a double tap can't change the day".
- Seen: the second tap chose "The first answer is best". Chapter 3 showed 960, 960 and 886 of 960, with the switch off and no notice. The address became `/?day=q-279-40-30-0-40-120-300-600-95-55-72-92-40-q`, with no new step in the history, so neither a reload nor Back brings the sender's day back.
- How often: 6 of 10 tries. Also 6 of 10 with the taps 150 ms apart, and 7 of 10 at 250 ms with the CPU slowed three times. At full or half speed, 0 of 10 at 250 ms.

**2. `/index.zh.html` opens in English once English has been chosen, even in a Chinese browser.**

- Input: in a browser set to zh-CN, open `/index.zh.html` and press "English". Later, in a new tab, open `/index.zh.html`, with or without a `day`, and with no `lang`.
- Right: Chinese. README.md says that this path "opens the Chinese page", and that with no `lang` a Chinese browser gets Chinese, "even if it was switched to English on an earlier visit". `/` does open in Chinese then.
- Seen: the page is in English, the address gains `lang=en`, and a reload keeps both. A browser set to en-US does the same.

**3. An unknown `lang` isn't ignored: it drops the remembered language.** This one is small.

- Input: in a browser set to en-US, open `/?lang=zh`, and then `/`, which is in Chinese. Now open `/?lang=z`, as a link that lost its last letter would, or `/?lang=fr`. Then open `/` again.
- Right: Chinese both times. README.md says that "any other `lang` is ignored", and that such a browser gets the language that it last used here.
- Seen: English both times.

### For the owner to decide

- A link that loses a digit can open another day with no warning, as README.md says. You accepted that for the eight-number form, where losing just the last character is enough: `/?day=279-40-200-0-10-20-40-3` gives 318, 691 and 489 in place of 180, 692 and 485. In the long form it can change who's best, and the verdict. The link with `92` cut to `9` says that a day is waiting, names Teacher Chen as best, and turns raw score's win into a tie at 60, 60 and 26. Is that worth a check digit in new links?
