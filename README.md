# The First Answer Wins

This web page shows why good late answers go unseen, for the moderators of a question and answer site who have to explain that. On New Year's Eve someone asks why their dumplings burst. Five people answer, and 960 visitors read from the top until they give up.

The page has four chapters, in English and Simplified Chinese.

1. You rank the answers from their votes, and then reveal their hidden quality.
2. You watch the day that produced those votes, a visitor at a time.
3. You change that day, and replay it under three ways of ordering the page: raw score, cautious approval and a newcomer's trial. A verdict says which of them showed the best answer to the most people.
4. You try your day on 100 other crowds, to rule out luck.

## Try it

The page is written in Stet, and needs Node 22.15 or later. Serve it from this folder:

    stet run --watch

1. Open http://127.0.0.1:8080/ and press "Reveal their hidden quality".
2. Scroll to chapter 3. Of the 660 people who come once the best answer is posted, 112 reach it under raw score, 521 under cautious approval and 638 under the trial. The verdict is "Newcomer’s trial showed the best answer most often."
3. Press "A queue for long trials". The counts become 180, 692 and 485 of 920, and the verdict is "Cautious approval showed the best answer most often."

From there you can drag any answer's arrival or set its quality. You can also change the visitors' patience, the trial and the crowd, let a moderator look in every hour, or follow one visitor through all three pages. The address keeps your day, so you can share it.

These commands check the page and publish it. The tests need Chromium.

    stet prove          # proves the claims
    stet test           # runs the tests
    stet test --scripts # also opens the built site as plain files, and on a touch screen
    stet release        # writes site/dist, to be served at the top of any static site

## What is proved

Four rules hold for any arrivals, qualities, settings and crowd, with the moderator or without her. Each has a file in site/src/rules/claims.

1. **A visitor votes at most once on an answer, and only on one that they reached** (one_vote.stet). At any time, an answer's readers are exactly the people who have reached it, and its votes are exactly theirs. The moderator is one person, however often she comes.
2. **Ranking methods never see hidden quality** (hidden_quality.stet). Quality decides only which way a vote goes. Give the answers any other qualities, and each method shows the very same pages until some visitor has reacted differently.
3. **Every method faces the same visitors** (same_visitors.stet). Each minute's visitor has the same patience and tastes under all three methods. Changing a quality changes no visitor, and the moderator's switch changes only those on the hour.
4. **The verdict reports which method actually showed the best answer most often** (true_verdict.stet). A method's count has each person who reaches any best answer once, and nobody else. The winners are the methods with the highest count, so a tie names them all, and the runner-up is the best of the rest. There's no winner exactly when nobody reached a best answer.

These things are proved too, in site/src/rules:

- A page has every answer posted so far, once each, in its method's order, including its ties and the queue for trials. That order comes from the time, the trial's length and the public tallies, and cautious approval from the votes alone.
- The list of best answers has each answer of the highest quality once, and no other.
- A count is out of the people who come once the earliest best answer is posted, each once. It's never above that number, and equals it if nobody gives up. It's at least the number who read any one best answer, and exactly that if only one is best.
- The moderator reads and votes as "The moderator" says below.
- Chapters 1 and 2 play their day by the same rules, under raw score and without the moderator.
- Each of chapter 4's crowds plays your day with only the crowd's number changed. The wins, ties and averages follow from those counts.
- A link's `day` is written in the form that "Links" gives below, and reads back as the same day. Any text opens the day that it spells, or else the story's day, marked as damaged until the day changes. The long form is damaged wherever it's cut short.
- Comparing the methods and reading a link never crash. `stet prove` notes that it assumes no overflow in `Tally.after`, but a day's counts are too small for one.

## What is only tested

The proofs cover the simulation and a link's text, and nothing that the browser does with them. They also take as given how a crowd is drawn, and the formula for cautious approval. So these things are only tested:

- Cautious approval is Wilson's lower bound, for every count of votes that a day can bring.
- A crowd has the stated odds, and another crowd's number brings other visitors.
- Your ranking gets the right marks.
- The controls set the day that you chose, and nothing else changes it, such as a scroll, a pinch or a double tap.
- The day is read from the address, kept there and copied.
- Chapter 4 tries 100 crowds, and forgets them when the day changes.
- The right language is chosen, and the built site opens as plain files.
- All that's on the screen is right, including the notices, the names, the drawings, the narration, the hidden chapters, and the verdict's wording, margin and advice.

The tests also compare whole contests with a plain model. No rule is left to a check at run time.

## Limits

- Stet's pages are experimental, and this one has been tried only in Chromium, with touch emulated.
- High-contrast themes aren't supported. In one, chapter 2's "How far each visitor read" is blank, and the legends lose their symbols.
- The Chinese text hasn't been read by a native speaker, or looked at in a Chinese font. On a static site, English shows until it has loaded.
- Links have no check digit, so one that loses a digit may open another day with no warning. `/?day=279-40-30-0-40-120-300-60` posts Ermao at 09:00 in place of 18:00, and cautious approval's count falls from 521 to 251. The long form is open to this only if the digit is lost from its middle.
- A `lang` other than `en` or `zh` chooses nothing, but drops the remembered language. So after `/?lang=fr`, an English browser that last used Chinese is back in English.

## The other rules

### The simulation

- An answer's quality is a whole number from 0 to 100. Among the usual visitors, half of its readers vote, and its quality is the percent chance that a vote is up. By default, four in ten go on to the next answer.
- Every answer of the highest quality is a best answer, even one that's posted too late. It was *shown* to anyone who read as far as it, on top or not.
- Cautious approval is the lower end of Wilson's 95% interval, to the nearest millionth.
- A trial lasts until 30 people, by default, have read the newcomer, and cautious approval then ranks it. Several newcomers queue at the top.
- In that queue and in any tie, the earlier answer goes first, and within one minute the earlier letter.
- The story's crowd, no. 279, was picked by hand because it gives the worst answer two lucky upvotes. Its counts are near the averages of the next hundred crowds, which are 98, 482 and 631.

### The moderator

- Her switch starts off. While it's on, she takes the place of the visitor at 08:00, 09:00 and so on to 23:00.
- She reads the whole page every time, and votes on an answer only when she first finds it: up for a quality of 70 or more, and otherwise down. Her vote weighs the same as anyone's, and she's just one of a trial's readers.
- If a best answer is posted by 23:00, the strip under each chart has one tick for her, and a gap at each of her visits after that.
- "One visitor, three pages" says when the visitor is the moderator, and which answers she had already voted on.

### The chapters

- The qualities and the later chapters stay hidden until you ask for them, even after a reload or from a shared link.
- Chapters 1 and 2 and the closing lessons always tell the story's day. Chapter 3 says so while any of its qualities differs from the story's.
- Chapter 2's cards show the votes and the order that each visitor left behind. "One visitor, three pages" shows those that the visitor found.
- A quality, an arrival, a setting, the switch and the crowd are each part of the day. Changing one keeps the others, and clears chapter 4.
- A ready-made day replaces the whole day, and turns the moderator off. Each has the story's qualities, except that "A close call" has Auntie Ding at 75, and "The first answer is best" has Ah Fei at 95.
- Chapter 3 names each best answer, and marks it in gold: a wash on its rows, a band behind its line and a rim on its badge. Auntie Ding's own color is gold, so there she turns blue while she isn't best. When several are best, chapters 3 and 4 say "a best answer".
- When there's no winner, the verdict advises posting earlier if every best answer is too late, and otherwise more patient readers. In chapter 4 such a crowd is neither a win nor a tie, though its zeros count in the averages.
- Each quality has a slider, and buttons that step it by one. They're above the arrivals, and the verdict sticks to the foot of the screen from there down, at any width.
- So that no slider is pushed from under a finger, chapter 3's opening words keep room for all five names. While the switch is on, "One visitor, three pages" keeps room for the moderator's description.

### Links

- A day with the story's qualities and no moderator is written as eight numbers: the crowd, the patience, the trial and the five arrivals, as in `/?day=279-40-200-0-10-20-40-30`.
- Any other day has the long form, which adds the five qualities from Ah Fei to Ermao, and a letter at each end. That's `m` with the moderator and `q` without her, as in `/?day=q-279-40-30-0-40-120-300-600-65-55-72-75-40-q`. It may hold the story's qualities too.
- A `day` is damaged if it can't be read, as when it's empty, has a number too few, too many or out of range, or has letters that are missing or don't match. It opens the story's own day, and the first screen says so. That notice stays until you change the day, and doesn't come back if you undo the change.
- If the address holds any day but the story's, the first screen says that it's waiting in chapter 3, until the qualities are revealed. You can rank as usual, or press the notice's button, which reveals them and goes there. Chapter 1 then gives no marks, and lists the answers as they were posted, even if you had moved some.
- A reload is like opening the link, so it keeps the day, but not the ranking or chapter 4's results. With a `day` in the address it goes back to the top, where the notice is.
- `/index.html` and `/index.zh.html` open any link that `/` does. The address and a copied link keep that path.

### The language

- `lang=en` or `lang=zh` in the address always wins, even on a reload.
- Without one, `/index.zh.html` opens in Chinese. So does any path in a browser whose first language is Chinese, of any region, whatever was chosen on an earlier visit. Either puts `lang=zh` in the address, and so in a copied link.
- Any other browser gets the language that it last used here, or else English.
- Choosing a language keeps the day and any notice, and adds no step to the history.

### Presses and fingers

- The sliders, buttons and switch ignore a finger or a mouse that lands within half a second of a press on the notice's button, however slow the phone is. So a double tap can't change the day.
- A tap on a still page moves a slider when the finger lifts, and a sideways drag moves it as it goes, even on a zoomed page. Scrolling over a slider doesn't move it.
- A finger that lands while the page is gliding only stops it, even if it rests there or rolls a little. It has to go 32 pixels sideways to become a drag.
- A pinch zooms the page anywhere, and moves no slider. If a second finger lands once a drag is under way, the slider goes back to where it was, though the drag will have cleared chapter 4.

## The code

In site/src, rules/ has the simulation, with no vars or views. There a `Setup` (setups.stet) is played under one method (day.stet), then under all three (contest.stet), and judged (judging.stet). chapters/ has the page's sections, lab/ has the pieces of chapter 3, and parts/ has what they share. Each file's words are in a table at its top, and site/catalogs/zh.json translates them.

A file's tests are beside it. links.tests and best.tests cover subjects that span several files, helpers.tests has what the page tests share, and the scripts in test/ try what only the built site can show.

The page uses Stet's look, sortable, data_table, toasts, icons and messages. It leaves out tabs, since the chapters are read in order and the methods have to be seen side by side. It leaves out avatar, which chooses its own color where an author's has to match their line in the charts, and range_slider, which has two thumbs.
