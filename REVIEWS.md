# Reviews

The five bugs below have been fixed. Rewind now stops at what it withdraws, and the owner's other questions stay as the limits that README.md lists.

## 2027-01-08, a second look (issue 26)
Two bugs, each seen on the page in Chromium with a software GPU. Neither breaks SPEC.md's rules on daylight, routes, support or stone. The code hasn't changed since the review below, so its three bugs are still open. A square is (column, row), the address was `/?seed=7`, and the window was 1120 by 760.

### Bugs, worst first
1. **A family's home can wall off the hill too, even at the first tap.** This is the rule of bug 2 below, broken with no piazza or tower, so mending only those would leave it. Drag through pixels (270, 640), (870, 640), (890, 160) and (1090, 160), which draws a plain with a sheer cliff behind it. Scroll out, to hold the camera. Tap the cliff's edge at (37, 25), which is pixel (890, 150), and then tap (45, 25).
   - *Right:* the first home leaves a way past it, and the second tap is accepted, as it is when the cliff is one column nearer the sea. README.md says "No site may wall off the rest of the hill." That's under Public works, but its list of gaps says it of every site.
   - *Seen:* after the first tap, no ground from column 38 to 47 offers a home. The second gets "Nobody can find a good site there.", both then and in the finished town. The Rossis are the only family on the clifftop, columns 42 to 47 stay bare, and 184 blocks are unused.
   - The town's own building does it as well. On the Cliffs, press Settle, and at once invite a family at (40, 23). A home at (45, 24) is still offered then. Once the town has finished, that tap is refused in the same words, columns 42 to 47 are bare, and 215 blocks are unused.
2. **A rewind leaves a plot outlined that nobody is waiting for.** On a touch screen, on the Headland, tap above column 44, and let the Rossi room be built at (44, 21). Tap that room to point at it. Press Rewind, and let it run until the hill is bare.
   - *Right:* a bare hill. An outline marks a plot that's promised or aimed at, and README.md says "A finger gets no outline before it taps."
   - *Seen:* (44, 21) is still outlined in white a quarter of a minute later, with 0 families and all 1,260 blocks in the quarry. It's only the picture that's wrong.

### For the owner to decide
- **Should a double click on a dialog's button reach the town?** The dialog has gone by the second click, which counts as a tap. A double click on "Take it down" founds a new town at once, so the slope can't be redrawn, which the dialog had just offered. In a paused town, one on Cancel invited a family and ended the pause.
- **Should a late Pause change the hill?** When a rewind bares the hill, Saddle takes Pause's place on the toolbar. On the Cliffs, let a town grow for 10 s, press Rewind, and click where Pause was a second later. The Cliffs become the Saddle.
- **Is a phone under 324 pixels wide supported?** The toolbar overflows there. At 320 it only loses its edges, but at 280 half of Start over is off the screen.

### What else was tried, and held
- Twelve smooth or sheer slopes, among them humps, a gorge, a mesa and one that only descends, with a first tap in every column. Each first home was within two squares of its tap. A second tap on open ground was never refused a family for want of a site, apart from right beside the first home.
- 1,000 towns on the three hills, each with a few invitations or orders and then grown to its end. None panicked. The worst, on the Saddle with five works, was walled off past column 40, and left 680 blocks unused.
- "Show all claims" on zigzag slopes with very long routes. A frame's script took up to 26 ms, against about 4 on the Headland.
- A page left running for 24 hours of its own clock, and then settled. It grew and drew the same town.
- Windows from 1 by 1 to 5120 by 1440 at double density, ten sizes of phone and tablet, a dark color scheme, and the shortcuts after the focused button has gone.

## 2027-01-08, after raising towers (issue 23)
Three bugs, each seen on the page in Chromium with a software GPU. None breaks SPEC.md's rules on daylight, routes, support or stone. A square is (column, row), and the address was `/?seed=7`.

### Bugs, worst first
1. **Tapping again to raise a tower orders a second tower, and then a family.** On the Headland in a window of 1120 by 760, never move the camera. Press Settle and Pause, and let the view come to rest. Order a bell tower at (27, 11), pause, and let it rest again. Choose Bell tower, and tap the middle of (27, 13), which is pixel (966, 276), six times, half a second apart, without moving.
   - *Right:* six raises, for 24 blocks. The ticket keeps the choice on Bell tower "so that I can tap again", and README.md says that each tap adds a storey.
   - *Seen, by mouse and by finger:* four raises, and then the view slides the tower out from under the pointer. The fifth tap orders an 8-storey tower in column 28, for 36 blocks, and the choice goes back to Family. The sixth invites the Amato family. No tap is refused, and a finger gets no outline to warn it. Rewind can only withdraw them along with the waiting raises.
2. **One piazza walls off the top of the hill for good.** On the Cliffs, press Settle, and at once order a piazza at (37, 20). Then tap (41, 23) for a family, and let the town finish.
   - *Right:* the piazza goes elsewhere or is refused, since README.md says "No site may wall off the rest of the hill."
   - *Seen:* it's accepted, and nobody can reach the summit, columns 39 to 47. The tap at (41, 23), which would have been accepted before, gets "Nobody can find a good site there." The town ends with 17 families, 110 rooms and 418 blocks unused. Without the piazza it has 26, 152 and 152. In a test, a tower at (38, 21) cuts off the same columns, and a piazza or a tower at (40, 19) on the Headland, or at (40, 16) on the Saddle, cuts off columns 41 to 47.
   - README.md's part on the search does let a site cut off a fifth of the squares. If the owner wants that, it's the rule that should change.
3. **The title panel hides houses.** In a window of 1024 by 768, drag along the top from pixel (200, 100) to (1000, 100), which draws a sheer cliff at the shore. Tap (290, 100), and let the town finish with the camera following.
   - *Right:* while the camera follows, "the whole of every roof, terrace and spire is in view", as README.md says.
   - *Seen:* columns 6 to 13 are behind the nearly opaque panel from row 27 up, roofs and all.

### For the owner to decide
- **Is Rewind's "moment" long enough?** After withdrawing an order, it waits about 0.17 s before it takes down finished work, and nothing brings that back. In the ticket's case 5, Pause 0.15 s after Rewind keeps the tower. At 0.2 s the tower has gone, and at 0.4 s the whole town has. That's too short to move a mouse from one button to the other, and Rewind is the only way to withdraw a mistaken tap.
- **Should refusals cover the town on a phone?** At 360 by 640, two different refusals cover the quarry and the lowest rows, and three cover all of a young town, for some seconds. They take the taps that land on them.
- **Should a reload ask first?** It loses the town and a drawn slope, as README.md says.

### What else was tried, and held
- 200 random visits of 400 turns, on the three hills and on jagged, sheer and comb-like slopes, with invitations, orders, raises, pauses and rewinds. After each turn, a checker written from README.md looked at the built and the promised town, the stone, the outline and the drawn belfries. Twelve of those visits were repeated in the built JavaScript, with the same results.
- 1,000 first taps on such slopes. None was refused, and every town used at least 832 blocks.
- Every open square of each newly settled hill, with each choice, for README.md's limit that the search tries just one way. I saw no refusal that was plainly wrong.
- Speed in Chromium, on 50 slopes. The worst first tap took 0.8 s, the worst step of growth 58 ms, and the worst outline 143 ms.
- Huge, negative and empty seeds, a double click on Settle, a stroke that ends over the toolbar, keys behind a dialog, losing the GPU, and random steps.

### What's called proved
`stet prove` still passed on a copy with five slips in it: a site may cut off nine tenths of the hill, a tap on a low storey isn't a raise, the masons only work when hurried, the town drops some homes that the search chose, and a room takes 7 blocks. README.md now says that each of those jobs is only tested.
