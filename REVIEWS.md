# Reviews

## 2027-01-08, after undo (b0bc3b4)

**No bug was found.**

### What was tried

- **The three rules, on the built page in Chromium:** slow and quick tickles, a touch while closing, three touches inside, a reload while digesting, and a fifth snap.
- **300 days of random moves and tickles, on 12 sills.** Each closure had the charge for it and used one snap, and each digestion began at a third touch. Night always came, the report added up, the chart ended at the trap's charge, refused moves changed nothing, and saves read back the same.
- **Doing it twice:** a double click or tap on Rest, and a double tap on Compost and on an Undo that lay over "Sow wild seed instead". Each counted once. A test that sends two quick `pointer_down`s does make two moves, but a real double click doesn't.
- **Two tabs:** taking over a running day, setting a lure during the other's undo offer, moving a plant or opening the window while the other asks a question, and going Back to a page after the other has moved.
- **Saving and controls:** an undo with full storage, two unreadable saves in a row (both texts are kept), the keys after the night's report, and the nursery and the report at a phone's width.

### For the owner to decide

These all agree with README.md, but could hurt a player. The worst is first.

1. **A killed browser can lose several days, without a word.** On a new sill, set out honey, skip five days in about ten seconds, and kill Chromium. It had reached summer's second day, and came back as a new sill. README.md allows a minute's loss, but skipping fits more than a season into that. Is that acceptable?
2. **The advice can get a sleeper killed.** Audrey was asleep on the Spring Show's morning, with 2 energy and one snap left. The advice said "Audrey would score 41 at tonight's show, but is asleep in the cold frame. Wake it in the nursery." Once woken, she caught nothing and starved before the judging, though she'd have lived through that night in the frame. Her pot's card did say "Must eat before night". Should the advice warn too, or pass her over?
3. **An edited save can hang the page.** With a visitor's `duration` set to 9000000000 by hand, "Skip to night" hadn't answered after 20 seconds. No save that the game wrote did this.

### What's called proved

Six slips were planted together in a scratch copy, and all 165 claims were still proved: seven seedlings to a sowing, a cross that ignores one parent, 300 energy needed to flower, only 50 kept overnight, a reload that sows over the tray, and a yes that composts another sleeper. The program has none of them. README.md only named the last as unproved, and is corrected in the next commit.

## 2027-01-09, a second look at the same code (084ca85)

**One small bug was found.** It only shows when the browser can't save.

### The bug

**The warning about a failed save hides the undo button.**

- **Input:** in Chromium, at 390 by 844 with a touch screen, open a new sill and fill the site's `localStorage` with other keys. Go to the nursery and rest Darwin.
- **The right answer:** "Undo resting Darwin" can be seen and pressed. README.md says that it stays at the foot of the screen, and TICKET.md that it's easy to find, "on a phone too".
- **What it did:** "Your changes couldn't be saved on this device" covered the whole button, and still did 12 seconds later. A tap there did nothing. It's the same at 360 by 740. At 1280 by 800 it covered over half, and a click on the button's middle did nothing, with storage blocked as well as full. Undo works after "Dismiss", but on a phone nothing shows that it's there, and the next move ends the offer.

### What was tried

The page was the one that `stet release` writes, in Chromium.

- **Four careers of four years each,** with 192 days, 48 shows and about 800 random moves and reloads, against a separate model of README.md. The pots, the frame, the undo offer, the report's rows, the scores, the medals, the records and when the advice names a sleeper all agreed.
- **A day watched on Faster,** with a change of screen and a reload, gave the same report as that day skipped. The rules' tests also pass as JavaScript (`stet test --js`).
- **The keyboard:** held T, Enter and Space, Ctrl, Alt and a capital T, pausing from the Tickle button, and resting, waking, undoing and potting by Enter. A held key counted once, and never answered a question.
- **Quick presses, at up to six screen sizes:** five on Tickle and two on neighboring hairs all counted. A double press on "Skip to night", "Keep" or "Replace" counted once, even where another button had moved under it. A tooltip didn't take a click from the button beside it.
- **Tabs and storage:** a tab that was frozen while another played three days caught up. With storage blocked or full the game warns and plays on, and unsaved days outlast freezing the tab or going Back.
- **A fifth-year sill on a phone,** with a full frame and tray, in dark mode and sideways. With the processor slowed six times, the slowest screen opened in a second.

### For the owner to decide

None of these breaks a rule, and the three questions above still stand. The worst is first.

1. **A late press throws away the night's report.** Night falls by itself. A click on Tickle, or Space, about 0.2 seconds afterward closed the report of the Spring Show, and it can't be opened again. It's also the only place that tells of a death. Should it ignore presses for a moment, or be kept?
2. **A score can be 15 points out,** where README.md says that the figures can be "several points out". Of 180 scores for 60 wild plants, 15 were 10 or more from the result of 4,000 fresh trials. A plant with a memory of 0.92 s, a closing time of 0.30 s and hairs at 52, 56 and 39 scores 34 for summer, and 19 over the longer run. The judges use the same figure as the cards, so no medal comes as a surprise, but the better score isn't always the better plant. Is that close enough?
3. **At 320 pixels wide the report cuts its Energy column,** so that only the first digit of a figure shows until the table is scrolled sideways. The nursery's cards overflow a little too. The report can be read at 360. Do screens that narrow matter?
