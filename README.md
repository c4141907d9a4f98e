# The First Answer Wins

A web page that shows why good late answers go unseen. On New Year's Eve someone asks why their dumplings burst. Five people answer, and 960 visitors read from the top until they give up.

1. **Rank** the answers from their votes, then reveal their hidden quality.
2. **Watch** the day that produced those votes, a visitor at a time.
3. **Replay** it under raw score, cautious approval and a newcomer's trial. Drag any answer's arrival or set its quality, and the verdict follows. You can also change the visitors' patience, the trial and the crowd, let a moderator look in every hour, or follow one visitor through all three pages.
4. **Rule out luck** by trying your day on 100 other crowds.

The address keeps your day, so you can share it. The page is in English and Simplified Chinese (`/?lang=zh`).

It's written in Stet, whose pages are experimental, and it has been tried only in Chromium, with touch emulated. High-contrast themes aren't supported: in one, chapter 2's "How far each visitor read" is blank, and the legends lose their symbols.

    stet run --watch    # serves it on port 8080
    stet test           # needs Node 22.15 or later, and Chromium
    stet test --scripts # also opens the built site as plain files, and on a touch screen
    stet prove
    stet release        # writes site/dist, to be served at the top of any static site

## Qualities and the best answer

- In chapter 3 each answer's quality can be any whole number from 0 to 100. A quality is part of the day, like an arrival time: changing it clears chapter 4, and changing an arrival, a setting or the crowd keeps it.
- Chapters 1 and 2 and the closing lessons always tell the story's day. While any quality differs from the story's, chapter 3 says so.
- A ready-made day replaces the whole day. Five have the story's qualities. "A close call" is the story's day with Auntie Ding at 75, and "The first answer is best" has Ah Fei at 95.
- Every answer of the highest quality is a best answer, even one that's posted too late. Chapter 3 names and marks each of them, and no other. When there are several, chapters 3 and 4 say "a best answer".
- A method's count is the number of people who reached at least one best answer, out of those who come once the earliest of them is posted.

## The moderator

- Chapter 3's settings have a switch, "A moderator looks in every hour". It starts off, and every ready-made day turns it off. It's part of the day: changing it clears chapter 4, whose crowds then use it, and changing a quality, an arrival, another setting or the crowd keeps it.
- While it's on, the visitor at 08:00, 09:00 and so on to 23:00 is the moderator, in place of that minute's usual one. Nobody who comes at any other minute changes, though they may find the page in another order.
- She reads the whole page every hour, however little patience the others have. She votes on an answer only the first time that she finds it: up for a quality of 70 or more, and otherwise down.
- She's one person, however often she comes. Her vote weighs the same as anyone's, and she's just one of an answer's readers, in a trial too. If a best answer is posted by 23:00, she's once in each method's count, and once in the number that it's out of. The strip under each chart has one tick for her, and a gap at each of her visits after that.
- "One visitor, three pages" says when the visitor is the moderator, and shows what she did, and which answers she had already voted on. Chapters 1 and 2 tell the story's day, without her.

## On a touch screen

- A tap on a still page moves a slider when the finger lifts, and a sideways drag moves it as it goes. Scrolling over a slider doesn't move it.
- A finger that lands while the page is gliding only stops it, even if it rests there or rolls a little. It has to go 32 pixels sideways to become a drag.
- A pinch zooms the page anywhere, and moves no slider. If a second finger lands once a drag is under way, the slider goes back to where it was, though the drag will have cleared chapter 4. On a zoomed page, one finger that goes sideways on a slider still drags it.

## Opening a link

- A day with the story's qualities and no moderator is written as eight numbers: the crowd, the patience, the trial and the five arrivals. With other qualities it has a `q`, those eight, the five qualities from Ah Fei to Ermao, and another `q`, as in `/?day=q-279-40-30-0-40-120-300-600-65-55-72-75-40-q`. That form may hold the story's qualities too. It's damaged if it lacks either `q`, or has a number too few, too many or out of range, and so wherever it's cut short. A link that loses only what follows the last `q`, such as `&lang=zh`, still has its whole day, and opens it.
- A day with the moderator always has that long form, with an `m` in place of each `q`, as in `/?day=m-279-40-30-900-900-900-900-900-65-55-72-92-40-m`. It's damaged in the same ways, and so is a link with an `m` at only one end.
- `/index.html` opens just what `/` does, with any `day` and `lang`, and `/index.zh.html` opens in Chinese in any browser, whatever was chosen on an earlier visit, unless it has `lang=en`. The address and a copied link keep that path.
- If the address holds a day other than the story's, even by one quality or just the moderator, the first screen says that it's waiting in chapter 3, until the qualities are revealed. The reader can rank as usual, or press the notice's button, which reveals the qualities and goes to chapter 3. Chapter 1 then gives no marks, and lists the answers as they were posted, even if she had moved some. The sliders, buttons and switch ignore a finger or a mouse that lands within half a second of that press, however slow the phone is, so that a double tap can't change the day.
- A reload is like opening the link. It keeps the day, but not the ranking or chapter 4's results. With a `day` in the address it goes back to the top, where the notice is.
- A `day` that can't be read, even an empty one, opens the story's own day, and the first screen says that the link is damaged. That notice stays until the reader changes the day, and doesn't come back if she undoes the change.
- **A link that has lost only a digit or two may still spell a day, and nothing can tell,** since links have no check digit. It opens the day that it spells: `/?day=279-40-30-0-40-120-300-60` posts Ermao at 09:00 in place of 18:00, and cautious approval's count falls from 521 to 251. A link in the long form can be mistaken in this way only if the digit is lost from its middle.
- `lang=en` or `lang=zh` always wins, even on a reload. Without one, a browser whose first language is Chinese, of any region, gets Chinese, even if it was switched to English on an earlier visit. That puts `lang=zh` in the address, and so in a copied link. On a static site, English shows until the Chinese text has loaded, and any other browser gets the language that it last used here, or else English.
- **Any other `lang` chooses nothing, but it drops the remembered language.** So after `/?lang=fr`, an English browser that last used Chinese is back in English.
- Choosing a language keeps the day and any notice, and adds no step to the history.

## The rules it keeps

These hold for any arrival times, qualities, settings and crowd, with the moderator or without her.

| Rule | What's proved | In site/src/rules |
|-|-|-|
| A visitor votes at most once on an answer, and only on one that they reached. | All day long, at most one of a person's visits changes an answer's votes or readers, and all the moderator's visits are one person's. That visit reached the answer, and adds at most one vote. At any time, an answer's readers are exactly the people who have reached it, and its votes are exactly theirs. | counting.stet, day.stet, tally.stet |
| Ranking methods never see hidden quality. | Give the answers any other qualities, and each method shows the very same pages until some visitor has reacted differently. Quality decides only which way a vote goes. A page comes from the time, the method, the trial's length and the public tallies, and cautious approval from the votes alone. | contest.stet, crowd.stet, tally.stet |
| Every method faces the same visitors. | In a comparison, each minute's visitor is the same under all three methods, with the same patience and tastes. The answers have no say in who comes, so changing a quality changes no visitor all day. | contest.stet |
| The verdict reports which method actually showed the best answer most often. | A person who reaches any answer of the highest quality is counted exactly once, whoever wrote it and however often they come, and nobody else is counted. The winners are just the methods that showed one to somebody and that no other beats, so a tie names them all. There's no winner exactly when nobody reached one. The runner-up is the best of the rest. | contest.stet, counting.stet |

It's also proved that:

- a page has every answer posted so far, once each, in its method's order, including its ties and the queue for trials (ranking.stet, day.stet)
- the number that a count is out of has each person who comes once the earliest best answer is posted, once. No count is above it, and each equals it if nobody gives up (counting.stet)
- a method's count is at least the number who read any one best answer, and exactly that number if only one answer is best (counting.stet)
- the list of best answers has each answer of the highest quality once, and no other (contest.stet)
- while the switch is on, the visitor on each hour reaches every answer that's been posted, and votes on just those that are new since her last visit: up for a quality of 70 or more, and otherwise down. Each of those votes counts once (contest.stet, day.stet)
- every other minute has its usual visitor, and so does every minute while the switch is off (contest.stet, crowd.stet)
- the day in chapters 1 and 2 is played by the same rules, under raw score and without the moderator (story.stet)
- each of chapter 4's crowds plays your day under all three methods, with only the crowd's number changed. The wins, ties and averages follow from those counts (series.stet)
- comparing the methods on a day, and reading a link, never crash. `stet prove` notes that it assumes no overflow in `Tally.after`, but a day's counts are too small for one (contest.stet, link.stet)

And of the `day` in a link (link.stet):

- It reads back with the crowd's number, settings, arrivals, qualities and switch that it was written for.
- It has the eight-number form just when the qualities are the story's and the switch is off. The long form opens only with an `m` at each end, which turns the switch on, or a `q` at each end, which leaves it off.
- If it was written in the long form, it's marked as damaged wherever it's cut short. That isn't so for the eight-number form, nor for a digit lost from the middle of either, since what's left may spell another day.
- If it spells a day, it opens that day. Otherwise it opens the story's own day, and is marked as damaged just until the day changes.

The proofs cover the simulation and a link's text, and nothing that the browser does with them. They also take as given how a crowd is drawn, and the formula for cautious approval. So these are only tested:

- that cautious approval is Wilson's lower bound, which is tried on every count of votes that a day can bring
- that a crowd has the stated odds, so that an answer's share of upvotes follows its quality, and that another crowd's number brings other visitors
- the marks for your ranking
- that the sliders, the switch and the ready-made days set the day that you chose, and that nothing else changes it
- that scrolling, stopping a scroll, pinching and a double tap on the notice's button leave the day alone
- reading the day from the address, keeping it there, and copying its link
- that chapter 4 tries 100 crowds, and forgets them when the day changes
- the choice of language, and that the built site opens as plain files
- all that's on the screen, including the notices, the naming of the best answers and of the moderator, the verdict's wording, margin and advice, the drawings, the narration and the chapters that stay hidden

The tests also compare whole contests with a plain model. No rule is left to a check at run time.

The Chinese text hasn't been read by a native speaker, or looked at in a Chinese font.

## Choices where the brief was silent

- An answer was *shown* to a visitor if they read as far as it. It needn't have been on top. If no method showed a best answer to anyone, none is crowned. In chapter 4 such a crowd is neither a win nor a tie, though its zeros count in the averages.
- When there's no winner, the verdict advises posting earlier if every best answer is too late, and otherwise more patient readers.
- Chapter 2's cards show the votes and the order that each visitor left behind. Chapter 3's "One visitor, three pages" shows those that the visitor found.
- Among the usual visitors, quality is the chance that a voter votes up. Half of an answer's readers vote, and by default four in ten go on to the next answer.
- Cautious approval is the lower end of Wilson's 95% interval, to the nearest millionth.
- A trial lasts until 30 people, by default, have read the newcomer, and cautious approval then ranks it. Several newcomers queue at the top, the earliest first.
- Any tie goes to the earlier answer. Of answers posted in the same minute, the earlier letter goes first, in a tie and in the queue for trials.
- The story's crowd, no. 279, was picked by hand because it gives the worst answer two lucky upvotes. Its counts (112, 521 and 638) are near the averages of the next hundred crowds (98, 482 and 631).
- The qualities and the later chapters stay hidden until you ask for them, even after a reload or from a shared link.
- Each quality has a slider, and buttons that step it by one. They're above the arrivals, and the verdict sticks to the foot of the screen from there down, at any width.
- Chapter 3's opening words keep room for all five names, so that a change of best answer doesn't push a slider from under a finger. While the switch is on, "One visitor, three pages" keeps room for the moderator's longer description in the same way.
- Gold marks the best answers in chapter 3: a wash on their rows, a band behind their lines and a rim on their badges. Auntie Ding's own color is gold, so there she turns blue while she isn't best.

## The code

In site/src, rules/ has the simulation, with no vars or views. chapters/ has the page's sections, lab/ has the pieces of chapter 3, and parts/ has what they share. Each file's words are in a table at its top, and site/catalogs/zh.json translates them.

It uses Stet's look, sortable, data_table, toasts, icons and messages. It leaves out tabs, since the chapters are read in order and the methods have to be seen side by side, avatar, since that chooses its own color and an author's has to match their line in the charts, and range_slider, which has two thumbs.
