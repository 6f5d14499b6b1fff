# Reviews

Bugs 1 to 4 below have since been fixed, and so has the double click. README.md's limits cover the other questions.

## 2027-01-08, of b74a011

I drove the built page in Chromium, with real tabs and real storage. There are two bugs.

### 1. Links that open together lose a house or a move, without a word

**Input.** In a new browser, middle-click two house links a second apart, while the page's script takes two seconds to download, so that both tabs start together. Any two links will do. Mine were the Shed, passed on under two names.

**Right answer.** Each tab shows its own house, and both are under "From friends". README.md says that opening a link puts its house in the catalog, and that it "never costs you any other wall, order, label or draft".

**What it did.** In 8 tries of 8, only one house was kept. The other tab showed the catalog's Potting Shed, with no notice. Its link had left the address, so a reload can't bring the house back.

It doesn't take a slow download, and a move can be lost in the same way:

| Friends' houses already saved | Input | What it did |
|-|-|-|
| None | Open three links at once | Kept one or two, in 5 tries of 5 |
| 15, each 12 by 9 | Open three links 0.15 s apart | Kept two, in 5 tries of 5. At 0.3 s apart it kept all three |
| 15, each 12 by 9 | Open a link in a background tab, and lay the Shed's last brick within 0.05 s | The Shed showed 8 of 8, went back to 7 of 8, and wasn't "Built" |
| 15, each 12 by 9 | The same, with the brick after 0.15 s | The Shed stayed built, and the link's house was lost |

The test "links that are opened in two tabs both arrive" opens them one after the other.

### 2. A garbled name in the save loses work, and the player isn't told

This takes a damaged save, so it's much less likely.

**Input.** Finish the Shed and start it over, half-build a special order, take four hints on the Tollhouse, and leave that open. Then change one letter in the stored `wall-by-mail`, as below, and reload.

**Right answer.** A notice. README.md says that you're told of a damaged wall when its house is open, that the catalog tells of a lost order, and that you're told at once of a loss that can't be pinned on one wall.

**What it did.** It gave no notice for any of these, on the wall or in the catalog:

| Change | What was lost |
|-|-|
| `"sheets"` to `"sheetz"` | Every wall |
| `"order"` to `"ordex"` | The order |
| `"built"` to `"builx"` | The Shed's "Built" label |
| `"tollhouse":{` to `"tollhouze":{` | The Tollhouse's wall, which went from 5 of 12 bricks to 1 |

### For the owner to decide

README.md names the first four as limits.

- **A killed browser loses its last saves.** I opened a link, finished its wall, and killed Chromium a second later. The house and its wall were both gone, with no notice. Is that acceptable?
- **A link's message can be read before the wall is built,** by decoding its base64, and the sender's name is whatever was typed. Should the form say so?
- **A tab that's still on the page from before "Pass it on"** calls a passed-on house damaged, and offers to throw it out. Its own next move wasn't saved, and it said so. The house stayed whole in the newer tab. Should such a tab ask for a reload?
- **Lifting a brick takes away its joint with an uncolored 1,** so the 1 goes too. Keep the joint?
- **A hint follows you to a copy of the same house.** Press Hint and "Show me" on the bare Shed, pick up the eraser, and open a passed-on Shed's link in that tab. The new house opens with the hint's answer on show, and the eraser in hand. The hint is true there too. Should it open clean?
- **A link made by hand can put new slips on the Shed's plan,** though no order has that plan. A test showed that it passes the check on arrival. README.md says that what couldn't have been mailed or passed on is refused. It still has one answer, so I see no harm. Refuse it?

### Tried, with nothing found

- On each of the twelve: 70 random strokes with some undoing, and then hints to the end. A separate check of the rules accepted each wall. None of the 277 hints made a wrong mark or dismissed a right brick. Each house was then passed on, which left the save unchanged, and was built again in another browser.
- Nine orders of all three sizes, each passed on and built. Of 3,000 odd drafts, 2,051 were ready, and each of those was mailed, passed on and finished by hints in a test.
- Odd words: HTML, quotes, line breaks, NUL, direction marks, half a surrogate pair, ideographic spaces, and the longest words in emoji.
- Twenty friends' houses, 16 of them 12 by 9, and then a 21st. Full storage, Back and Forward, a frozen tab, and a link with a query before its #.
- Ten kinds of damage to the draft, "Move the stamps" on a 12 by 9 draft, Undo after starting a draft over, and widths from 320 to 430.

## 2027-01-08, a second look, of 3909018

I looked where the review above didn't: touch screens, short screens, the keys, and things done twice or in mid-drag. I drove the built page in Chromium, and the phones are its touch emulation. There are two new bugs. The code hasn't changed, so the two above are still open.

### 3. On a phone, the news of a lost save is off the screen, and the first move takes it away

This takes a damaged save.

**Input.** On a touch screen with 375 by 553 for the page, build the Shed and the Tollhouse. Cut the stored `wall-by-mail` to its first 100 characters, and reload. Then lay a brick, or open a house from the catalog.

**Right answer.** The player sees a notice. README.md says that you're told "at once" of a torn save, and told if every house starts afresh.

**What it did.** Both walls and both "Built" labels were gone, and the screen showed a bare Shed with no sign of trouble. The notice began 617 pixels down, under the toolbar, and the catalog said nothing. The brick, which takes no scrolling, removed the notice, and so did opening a house. A reload didn't bring it back.

The notice "Part of your saved work couldn't be read" goes the same way. Both were wholly off the screen at 360 by 560 and 844 by 340 too, and only the top edge showed at 768 by 950. They were in full view at 390 by 844.

### 4. On a touch screen 320 wide, the page scrolls sideways

**Input.** On a touch screen 320 wide, open the link of a house whose name and sender are each 40 W's, as in the ticket's case 7. The catalog's Shed does it too.

**Right answer.** Case 7 says that "the page doesn't scroll sideways".

**What it did.** The page was 353 wide, and a swipe moved it 33 pixels. "Erase" ran off the right of the screen, and so did the catalog's right edge. At 344 the page was 354 wide, and from 360 up it fit. With a mouse in place of touch, the tools end at 310, and the test "the longest words fit a phone" passes.

### For the owner to decide

- **A link that arrives in mid-drag panics.** Hold a Lay drag along the bottom row of the Folly, and load a smaller house's link in the same tab. The page says "Something went wrong", with "index out of range" in the console. The house arrived and could be finished. I don't count it, since a player would have to enter the link with the mouse still down. Mend it anyway?
- **A double click in the catalog goes through to the wall.** At 1280 by 800, one on the bare Thimble Cottage opened it and also marked its wall. At 390 by 664, a double tap on "Drawing board" laid a 1 on the draft. Should the second click be ignored?
- **Typing a width can cost bricks that would have fit.** On a full draft 12 wide, type 11 into Width. The select passes through 10, so 33 bricks were left where 35 fit. Each size is a step of Undo. Is that enough?
- **"Move the stamps" gave up on all six random 12 by 9 drafts,** which had no openings. README.md names this limit, and I don't know whether they had a stamping. It took 8 to 9 seconds, even with the processor slowed 20 times. Is it of enough use on large drafts?

### Tried, with nothing found

- About 3,900 random clicks, drags, touches, keys, links and reloads, in pairs of tabs. There was no panic, no false notice of damage, and none of the twelve lost its label.
- A drag that ends off the wall, and another tab replacing the order in mid-drag.
- Double clicks on "Start over" and "Throw out", and a held Enter on "Small" with a half-built order. None gave consent.
- Ctrl+Z in the mail form, in a select, and after the focused button had gone. Words typed through an IME, or with a byte order mark or U+2028.
- Over 2,000 links with a byte changed or a huge number put in, and then sealed afresh. Links with bad % escapes, and one of a million characters. None panicked or hung the page.
- Storage that the browser blocks, and Back to a cached page whose wall another tab had finished.
- 75 special orders. The slowest took 2.2 seconds.
