# Reviews

## 2027-01-08, of b74a011

I drove the built page in Chromium, with real tabs and real storage. There are two bugs.

### 1. Links that open together lose a house or a move, without a word

**Input.** In a new browser, middle-click two house links a second apart, while the page's script takes two seconds to download, so that both tabs start together. Any two links will do. Mine were the Shed, passed on under two names.

**Right answer.** Each tab shows its own house, and both are under "From friends". README.md says that opening a link puts its house in the catalog, and that it "never costs you any other wall, order, label or draft".

**What it did.** In 8 tries of 8, only one house was kept. The other tab showed the catalog's Potting Shed, with no notice. Its link had left the address, so a reload can't bring the house back.

It doesn't take a slow download, and a move can be lost in the same way:

| Friends' houses already saved | Input | What it did |
|-|-|-|
| None | Open three links at once | Kept one or two, in 5 tries of 5 |
| 15, each 12 by 9 | Open three links 0.15 s apart | Kept two, in 5 tries of 5. At 0.3 s apart it kept all three |
| 15, each 12 by 9 | Open a link in a background tab, and lay the Shed's last brick within 0.05 s | The Shed showed 8 of 8, went back to 7 of 8, and wasn't "Built" |
| 15, each 12 by 9 | The same, with the brick after 0.15 s | The Shed stayed built, and the link's house was lost |

The test "links that are opened in two tabs both arrive" opens them one after the other.

### 2. A garbled name in the save loses work, and the player isn't told

This takes a damaged save, so it's much less likely.

**Input.** Finish the Shed and start it over, half-build a special order, take four hints on the Tollhouse, and leave that open. Then change one letter in the stored `wall-by-mail`, as below, and reload.

**Right answer.** A notice. README.md says that you're told of a damaged wall when its house is open, that the catalog tells of a lost order, and that you're told at once of a loss that can't be pinned on one wall.

**What it did.** It gave no notice for any of these, on the wall or in the catalog:

| Change | What was lost |
|-|-|
| `"sheets"` to `"sheetz"` | Every wall |
| `"order"` to `"ordex"` | The order |
| `"built"` to `"builx"` | The Shed's "Built" label |
| `"tollhouse":{` to `"tollhouze":{` | The Tollhouse's wall, which went from 5 of 12 bricks to 1 |

### For the owner to decide

README.md names the first four as limits.

- **A killed browser loses its last saves.** I opened a link, finished its wall, and killed Chromium a second later. The house and its wall were both gone, with no notice. Is that acceptable?
- **A link's message can be read before the wall is built,** by decoding its base64, and the sender's name is whatever was typed. Should the form say so?
- **A tab that's still on the page from before "Pass it on"** calls a passed-on house damaged, and offers to throw it out. Its own next move wasn't saved, and it said so. The house stayed whole in the newer tab. Should such a tab ask for a reload?
- **Lifting a brick takes away its joint with an uncolored 1,** so the 1 goes too. Keep the joint?
- **A hint follows you to a copy of the same house.** Press Hint and "Show me" on the bare Shed, pick up the eraser, and open a passed-on Shed's link in that tab. The new house opens with the hint's answer on show, and the eraser in hand. The hint is true there too. Should it open clean?
- **A link made by hand can put new slips on the Shed's plan,** though no order has that plan. A test showed that it passes the check on arrival. README.md says that what couldn't have been mailed or passed on is refused. It still has one answer, so I see no harm. Refuse it?

### Tried, with nothing found

- On each of the twelve: 70 random strokes with some undoing, and then hints to the end. A separate check of the rules accepted each wall. None of the 277 hints made a wrong mark or dismissed a right brick. Each house was then passed on, which left the save unchanged, and was built again in another browser.
- Nine orders of all three sizes, each passed on and built. Of 3,000 odd drafts, 2,051 were ready, and each of those was mailed, passed on and finished by hints in a test.
- Odd words: HTML, quotes, line breaks, NUL, direction marks, half a surrogate pair, ideographic spaces, and the longest words in emoji.
- Twenty friends' houses, 16 of them 12 by 9, and then a 21st. Full storage, Back and Forward, a frozen tab, and a link with a query before its #.
- Ten kinds of damage to the draft, "Move the stamps" on a 12 by 9 draft, Undo after starting a draft over, and widths from 320 to 430.
