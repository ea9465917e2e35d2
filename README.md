# Hill Town Courtesy

This is a web page for people who love hillside villages. You draw a slope and settle a family on it, and then houses pile up the cliff one room at a time. Each has to leave its older neighbors their daylight and their way to the harbor. Nobody plans the alleys or the light wells, which are just what those claims leave. It's written in Stet, and needs a browser with WebGPU.

## Grow a town
1. Run `stet run` in this folder, and open http://127.0.0.1:8080/?seed=7. You'll see a bare hill, the Headland. The seed fixes the families' whims, so the same taps grow the same town.
2. Press **Settle**, and then **Hurry**, which is the double arrow that points right.
3. Wait about a minute, until the caption says that the town is finished. The ledger has 26 families, 168 rooms, 1,252 blocks of stone in town and 8 in the quarry.
4. Choose **Piazza**, and tap the sky just above the roofs, halfway up the hill. You're told "The quarry hasn't enough stone left.", since a piazza takes 12 blocks.

For a town of your own, press **Start over**. Drag to draw a slope, or pick one of the three hills, and tap where the first family should settle. Left to itself, a town takes about five minutes to grow, and a day lasts three.

- **Point** at a house to see its claims, or at a gap to learn whose it is.
- **Tap** to invite another family. If that would harm someone, their claim turns red and you're told who objects.
- **Choose** Piazza or Bell tower on the toolbar, or with the keys 2 and 3, and tap to order one. With Bell tower chosen, a tap on a tower raises it.
- **Drag, pinch or scroll** to look closer.
- **The toolbar** also pauses the town, shows every claim, or rewinds it so that it can grow another way.
- **With a keyboard,** Tab to the picture. The arrows move a cursor that points, and draw the slope while Shift is held. Enter or Space taps, and + and − zoom.

## The rules
Three rules always hold:

1. No new building blocks an existing window's wedge of sky, or any door's route to the harbor.
2. Every room rests on rock or on supported masonry.
3. Stone in the town plus stone in the quarry never changes. There are 1,260 blocks, and a block is the town's from when it leaves the quarry.

The town is a grid of squares. Each can hold one *piece*: a room, an arch, a half arch, a stair, a roof terrace or a storey of a bell tower. A *work* is a piazza or a bell tower. A *project* is one room, terrace, work or raise, with the stairs and arches that it needs, and a *search* finds it a site that harms nobody. Roofs, spires, fountains, railings, window boxes, balconies, washing, the backs of alleys and the harbor are decoration, which takes no stone and blocks nothing.

### Claims
- **A wedge.** A window claims the sky that opens upward beside it, to two storeys above its room. That's three squares, or five for a wide window, which has a balcony unless it's over a door. Nothing is built there. A storeroom has no window, and claims nothing.
- **A well.** A window also claims the column next to it, from above its wedge to the top of the town. No room, terrace or storey is built there, and no window is made whose well holds one. Arches, half arches and stairs let the light through, so they may bridge it. Only a well's empty squares can be pointed at as sky.
- **A route.** A door claims one way to the harbor, and so does a piazza's middle or a tower's gateway. It runs over floors, and changes level only by stairs. No room is built on it, but arches, half arches, stairs, terraces and gateways can be walked through.
- **A work's sky.** A piazza claims its squares and all those above them. A tower claims its belfry's row out to the sea, and the column above the belfry. That sky is clear of rock and masonry when the work is ordered, and not even a stair is built there. It may overlap other skies, wedges and wells.
- **Who objects.** A claim refuses only what would harm it, so a route refuses only a family, and only a piazza's sky refuses a piazza. Works' skies object first, then windows, then routes, and the oldest of each.
- **How long they last.** A claim goes only when its room or work does, and only a raised tower's sky ever moves.

### Building
- **Support.** A piece stands on rock or on another piece, and a half arch springs from the rock, room, arch or stair beside it. Nothing stands on a terrace, and a tower carries only its own next storey.
- **A piazza** is three level squares in a row, each with a floor, paved at one go for 12 blocks. Paving fills no square, so it may lie on a route, or in a wedge, a well or a tower's sky. Piazzas share no square. Villagers stroll there and linger.
- **A bell tower** is one column on a floor, from a gateway up to a belfry, at 4 blocks a storey. It's ordered with the fewest storeys, from 5 to 12, that leave its sky clear, even of its own stairs, with the belfry inside the town. Its bell swings at noon, and is lit at night.
- **A raise** adds one storey to a tower. The belfry moves up a row with its bell, its spire and its sky, and leaves a plain storey behind. The sky keeps its age. The old row is free once the raise is promised, though the belfry is drawn there until the new stone lands.
- **The summit.** If stairs and arches could bring people to column 44 or beyond, they still can after any project, however much stone that would take. A site that would end this is passed over for the next best. So is one that would cut off more than a fifth of the squares that could be reached. The air that a tower keeps empty, seaward of it and above its belfry's row, doesn't count as cut off.
- **Newcomers** gather by the latest invitation whose family hasn't been withdrawn or rewound. No two families share a name, and no name changes. The first 40 have one surname each, and later ones have two, as the Rossi-Amato family does.

### Taps
A tap is accepted or refused at once, as though everything promised already stood. A refused tap gives its reason and changes nothing. An accepted one ends a pause or a rewind.

- **With Family chosen,** a tap invites one family. Its first room takes the nearest site within two squares, counting across plus up or down, though the first family looks as far as it must.
- **With Piazza or Bell tower chosen,** it orders that work at the nearest site within two squares, and of those the one that takes the fewest blocks. An order brings no family.
- **Either is refused** outside the town, on stone, on a waiting plot, in a claim that it would harm, or for want of stone. A tap on a piazza is a tap in its sky. If no site will do, the words are "Nobody can find a good site there."
- **With Bell tower chosen, a tap on any storey,** built or waiting, orders a raise. If the tower has 12 storeys, or its belfry is in the top row, that gets "That tower is as tall as it can be.", whatever else might object. Otherwise it's refused by another tower's sky, a wedge or a well, or if fewer than 4 blocks are unpromised. A raise that would lose the search's way to column 44 gets "Nobody can find a good site there."
- **Any other tap on a room or a storey** whose stone has left the quarry only points at it.
- **A repeated tap.** After an accepted raise, a tap within two seconds and 9 pixels goes to that tower, wherever the following camera has taken it. So does each such tap after that, even once they're refused. Making another choice or moving the camera yourself ends this.
- **The choice** goes back to Family after an accepted order for a new work, and when the hill is bare again. After a raise it stays Bell tower.
- **The queue.** Accepted taps are built in order, once the project in hand is finished, and before the town begins anything of its own. The masons work faster while there's a queue, and a pause withdraws none of it. What's waiting has its plots outlined, and has its claims and its stone already, though the ledger counts that stone in the quarry.

### Pointing
- Pointing changes nothing. It shows the claims of a house or a work, and those of anything that's waiting can be pointed at too. With Bell tower chosen, pointing at a tower also shows any claim that would refuse its raise.
- Wherever a tap would be accepted, a mouse or the keyboard's cursor outlines all that it would build. The caption then gives just the total, as in "Raising the bell tower would take 4 blocks." A tap, even a repeated one, promises what was shown, unless the town has changed since.
- A home, piazza or tower is outlined more boldly than its stairs and arches, both then and while it waits.
- On a bare hill, the outline is where the first family would settle. A finger gets no outline before it taps, and leaves none on a bare hill.

### Rewinding and starting over
- If any invitation, order or raise is unfinished, a press of Rewind withdraws them all, with any stairs or storeys that were begun for them. It stops there, with the town paused, or with a bare hill that's ready for a first tap.
- Otherwise a press rewinds the town a whole project at a time, newest first. A work comes down with its claims, and each raise comes off by itself, with the belfry and its sky back where they were.
- Holding a key down is one press.
- Start over asks first, and then withdraws and takes down everything. A hill's button asks first if it would replace your drawing.

### The camera
- The camera follows the town until you move it, and "Show the whole town" glides it back. While it follows, it keeps the quarry in view. That's on an islet, so no slope or town hides its stack.
- While it follows, or is zoomed right out, every roof, terrace and spire is wholly in view. So the further out you zoom, the less you can drag the hill aside.
- At rest, the following camera stands far enough back that the title panel covers none of the town. In a view that you've moved, the panel may cover anything.
- Resizing the window keeps the town framed. A view that you've moved keeps its middle and its scale, within the limits on zooming. If that leaves it zoomed right out, it shifts as far as it must to show the whole hill.

## Limits
- The search tries one way to each site, the cheapest, and drops the site if the room, its wedge, the work or its sky would be in that way. So now and then it finds no site where another way would do.
- The way to column 44 is the one that this search finds. Very rarely a raise would make it lose that way, and is refused though it walls nothing off.
- A reload loses the town, and a drawn slope.
- Refusals can briefly cover the town in a small window.
- The camera doesn't allow for the top of a fountain's spray, so the title panel can cover about a quarter of a square of it.
- A click goes to whatever is under it by then, even the second of a double click.
- Phones under 324 pixels wide aren't supported.

## What's proved
`stet prove` proves these for any slope and any order of events.

**The law** is the check that every piece has to pass, and no code can change a town except through it. Its claims use the definitions in meaning.stet, which calls none of the law's code.

- Every wedge and every work's sky is free of rock and masonry, and no well holds a room, a terrace or a storey.
- Every door, piazza and tower has a route to the harbor that has a floor all the way, goes through no rock or room, and changes level only by stairs.
- Every piece is supported, and following its supports leads to rock.
- Stone in the town plus stone in the quarry is always 1,260, and the quarry never owes any.
- A piazza has three floors, is wholly in town, and shares no square with another. A tower has at most 12 storeys, none above its belfry, and nothing else rests on it or springs from it.
- Building never changes the slope, an older piece or an older route, except that a raise turns the old belfry into a plain storey. The tower's sky keeps its age.
- The law refuses a piece just when it would break one of those rules, or its square is filled or out of town. That changes nothing, the reason is true, and claims object in the order given above. The law never panics.

**Taps and the queue.** All of that also holds of the *promised town*, which is the town as it will be once the queue is built.

- Every promised piece stands, or waits with its stone kept for it, and nothing takes its daylight, its sky or its route. A tower's old sky stays clear until its raise is built.
- The queue is built in order, the law accepts each piece in its turn, and the town begins nothing of its own until the queue is empty. Every tower has its belfry, unless its next storey is at the front of the queue.
- A tap on a square asks for what's chosen. It's a raise just when Bell tower is chosen and the square has a storey, and otherwise it only points just when a room or a storey stands there.
- An accepted invitation queues one new family's home, with a door and a window, within two squares unless it's the first. An accepted order queues one piazza, or one whole tower of 5 to 12 storeys, within two squares. An accepted raise adds one storey to that tower for 4 blocks, and changes no piece but its belfry.
- No order or raise brings a family, or changes where newcomers gather. Only a raise or a rewind moves a belfry.
- An invitation or an order is refused only if its square is filled, spoken for or out of town, it would harm a claim there, the stone is short, or the search finds no site. A raise is refused only for the reasons given above, and as too tall just when it is.
- A refused tap leaves the town, the queue and the choice as they were. The choice is Family on a bare hill and after an accepted invitation or order, and Bell tower after a raise.
- If the search finds a way to column 44 or beyond, it still finds one after any project is promised.
- Pointing doesn't change the town. The plan behind the outline is never out of date: there's one just if the tap would be accepted, and the tap promises exactly that plan. A bare hill has one plot to outline while a mouse or the keyboard's cursor points, and otherwise none.

**Rewinding and starting over.**

- Nothing else takes back a piece or a route, built or promised, and a rewind never begins by itself.
- A rewind goes back to an earlier town, in which every tower has its belfry. Whatever still stands keeps its route.
- A press of Rewind withdraws every waiting invitation, order and raise. One that withdraws any takes down no room, finished work or finished raise, and leaves the town paused or the hill bare.
- Start over and the hills' buttons act only if the viewer says yes, or the slope is found to be one of the three hills.

**The search** lists sites, puts a cost on each, and tries them on a copy of the town. A site that passes is *courteous*, and the law accepts all of its pieces. Among the courteous sites on the list:

- An invited family takes the nearest, and of those the cheapest. So does a work, whose cost is its stone.
- For a newcomer, the search picks the cheapest, give or take a whim worth less than 30 steps of walking. That cost counts the distance from where newcomers gather, and a toll for diverting the main street, which is the town's way on inland.
- For a family's next room, it picks the cheapest that's off the main street, with the same whim.
- It comes back with nothing only if there's no such site to choose.

Outside the law, nothing is proved about a call that panics. A slip in the search's sums could stop it in that way, but would build nothing unlawful.

## What's only tested
`stet test` runs the tests, some of them in Chromium.

- **That meaning.stet says what the rules do,** on each kind of square and of broken route, and what each piece costs, apart from a raise.
- **That the search lists every site at its right cost,** which weighs stone, walking, height, party walls and newly claimed sky. In random towns it's compared with the law, with plainly worked costs and with a separate flood fill. A tower's storeys are proved to be the fewest that clear the masonry they're given, but it's only tested that this includes the tower's own stairs.
- **That the search's way to column 44 is real.** In random towns it's laid by the law's rules and walked after each project, and a raise takes no square that a way could use. The rule about a fifth is only tested too.
- **That anything gets built:** that a first tap is accepted on random slopes, that the town takes up what the search picks, whose turn it is, and the masons' pace. Over seeds 1 to 20, Settle gives each hill a median of at least 24 families and 150 rooms. Four recorded towns are compared piece by piece, and others by their totals.
- **What a tap means:** which square it's on, and whether it repeats a raise. Random quick taps are compared with patient ones, and random raises with a plain model.
- **That a rewind takes back whole projects,** and each raise by itself.
- **The viewer's input:** that moving the camera never draws, a blank canvas takes no input, a finger goes on pointing at what it tapped, a keyboard does what a mouse does, a held key presses Rewind once, and a drawing is told from the three hills.
- **The page's words:** the captions, the ledger, each refusal and whether it blames the quarry, and that names differ. Any claim that would refuse a tap can be seen beforehand.
- **The camera,** and that nothing hides the quarry's stack, with random towns, windows and moves.
- **The picture:** each kind of piece, the claims' squares, the outline, the villagers, the bell and the harbor, and that it keeps up with random taps and rewinds. Most decoration was only looked at, and all of it on a software GPU.

The outline's speed was only measured. In Chromium a new square takes about 3 ms, and seldom more than 8.

## The code
It's all in site/src. In the code a `Placement` is one piece and its square, and a *plan* is a list of them.

| Where | What it does |
|-|-|
| `rules/` | The law. town.stet is the only code that adds a piece to a town. |
| `planning/growth.stet` | Keeps the town, the promised town, the queue and the past, and answers each of requests.stet's requests. |
| `planning/planner.stet` | Prices and chooses sites. sites.stet and orders.stet list them, from survey.stet's map and ways.stet's paths. raises.stet plans a raise. |
| `planning/courtesy.stet` | Judges whether a plan walls off the hill, once trial.stet has built it on a copy of the town. |
| `world.stet` | The timing: the masons' pace, and Rewind. Its parts are world/taps.stet and world/pointing.stet. |
| `repeats.stet`, `claims.stet` | Remember repeated taps, and say whose claim is on a square. |
| `camera.stet` | The view. camera/following.stet is how it follows the town. |
| `picture.stet`, `draw/` | What has landed, with its villagers, and how it's painted, starting from draw/scene.stet. There are no images, since shaders cut out every shape. |
| `app.stet`, `stage.stet`, `controls.stet` | The page, its canvas and its toolbar. |
| `tests/` | A file for each subject, such as rewind.tests, with their helpers in tests/helpers. A test of just one module is beside that module. |

To follow a tap, start at `World.tap`. The stage gives it a point or a square, which it turns into a `Request`. `Growth` then promises that or objects, and the stage shows any refusal.

Some things look like copies on purpose, and must never be merged with the code that they check. Those are rules/meaning.stet, planning/shapes.stet, planning/queue.stet, the other spec functions, the numbers that are spelled out in claims, and the tests' plain models.

The page uses Stet's look, icons, dialog, toasts, tooltips, shortcuts and gestures. It leaves extra/zoomable, which enlarges markup, because here the shaders have to redraw at each scale, and a drag sometimes draws.
