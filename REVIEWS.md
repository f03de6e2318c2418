# Reviews

## 2027-01-08, after undo (b0bc3b4)

**No bug was found.**

### What was tried

- **The three rules, on the built page in Chromium:** slow and quick tickles, a touch while closing, three touches inside, a reload while digesting, and a fifth snap.
- **300 days of random moves and tickles, on 12 sills.** Each closure had the charge for it and used one snap, and each digestion began at a third touch. Night always came, the report added up, the chart ended at the trap's charge, refused moves changed nothing, and saves read back the same.
- **Doing it twice:** a double click or tap on Rest, and a double tap on Compost and on an Undo that lay over "Sow wild seed instead". Each counted once. A test that sends two quick `pointer_down`s does make two moves, but a real double click doesn't.
- **Two tabs:** taking over a running day, setting a lure during the other's undo offer, moving a plant or opening the window while the other asks a question, and going Back to a page after the other has moved.
- **Saving and controls:** an undo with full storage, two unreadable saves in a row (both texts are kept), the keys after the night's report, and the nursery and the report at a phone's width.

### For the owner to decide

These all agree with README.md, but could hurt a player. The worst is first.

1. **A killed browser can lose several days, without a word.** On a new sill, set out honey, skip five days in about ten seconds, and kill Chromium. It had reached summer's second day, and came back as a new sill. README.md allows a minute's loss, but skipping fits more than a season into that. Is that acceptable?
2. **The advice can get a sleeper killed.** Audrey was asleep on the Spring Show's morning, with 2 energy and one snap left. The advice said "Audrey would score 41 at tonight's show, but is asleep in the cold frame. Wake it in the nursery." Once woken, she caught nothing and starved before the judging, though she'd have lived through that night in the frame. Her pot's card did say "Must eat before night". Should the advice warn too, or pass her over?
3. **An edited save can hang the page.** With a visitor's `duration` set to 9000000000 by hand, "Skip to night" hadn't answered after 20 seconds. No save that the game wrote did this.

### What's called proved

Six slips were planted together in a scratch copy, and all 165 claims were still proved: seven seedlings to a sowing, a cross that ignores one parent, 300 energy needed to flower, only 50 kept overnight, a reload that sows over the tray, and a yes that composts another sleeper. The program has none of them. README.md only named the last as unproved, and is corrected in the next commit.
