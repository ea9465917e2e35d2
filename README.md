# Hill Town Courtesy

Houses pile up a cliff one room at a time, and each has to leave its older neighbors their daylight and their way to the harbor. Nobody plans the alleys or the light wells. They're what the claims leave. It's written in Stet, and needs a browser with WebGPU.

    stet run     # serves it at http://127.0.0.1:8080
    stet prove   # proves the rules
    stet test    # runs the tests, some of them in Chromium

- **Drag** to draw a slope, or pick a hill. Then **tap** where the first family settles. A town takes about five minutes to grow, and a day lasts three.
- **Point** at a house to see its wedges of sky and its route, or at a gap to learn whose it is.
- **Tap** again to invite a family, as often and as fast as you like, and later ones will gather by the latest. If that would harm someone, their claim turns red and you're told who objects.
- **Drag, pinch or scroll** to look closer. The toolbar pauses, hurries, shows every claim, or **rewinds** the town so that it can grow another way.

## The rules
The town is a grid of squares. Each can hold a room, an arch, a half arch, a stair or a roof terrace.

- **Daylight.** A window claims a wedge that opens upward beside it: three squares, or five if it has a balcony. Nothing is ever built there. The wedge ends two storeys above the room, so a street may bridge an alley higher up. A storeroom has no window, and claims nothing.
- **A way home.** A door claims one route to the harbor, which runs over floors and only changes level by stairs. Arches, stairs and terraces can be walked through, so they may be built on a route. A room may not.
- **Support.** A piece stands on rock or on another piece, but never on a terrace. A half arch springs from the rock, room, arch or stair beside it.
- **Stone.** There are 1,260 blocks, in the town or in the quarry. A block counts as the town's from when it leaves the quarry. The quarry is on an islet seaward of the quay, so no slope or town hides its stack, and the camera keeps it in view unless you move that yourself.

Rewinding goes back to an earlier town, so a claim only goes when its room does. Roof tiles, railings, window boxes, balconies, washing, the backs of alleys and the harbor are decoration, which takes no stone and blocks nothing.

## Invitations
- A tap is either refused at once, with its reason, or brings one family. Its first room is at most two squares from the tap, counting across plus up or down, though the first family looks as far as it must. A refused tap changes nothing. A tap on a room whose stone has left the quarry only points at it.
- Invited families come in the order of their taps, once the project in hand is finished, and before the town begins anything else. Their plots are outlined, and the masons work faster while there's a queue.
- A tap is judged as though everything promised or begun already stood. So a waiting family has its daylight, its way home, its plots and its stone, though the ledger counts that stone in the quarry until it leaves.
- Pressing Rewind, however briefly, or starting over withdraws every invitation whose first room isn't built, and takes back any stairs that were begun for it. Pausing withdraws none.

## What's proved
These hold for any slope and any order of building. They're claims in site/src/rules/town.stet, and no other module can write a Town's fields.

- Every window's wedge is free of rock and masonry.
- Every door has a route that starts at its doorstep and can be walked to the harbor.
- Every piece is supported, and following its supports leads to rock, so no group of pieces floats.
- Stone in the town plus stone in the quarry is always 1,260, and the quarry never owes any.
- Building never changes the slope, an older piece or an older door's route. A refused piece changes nothing.

The promised town, which has all the waiting plots built, is a Town too, so the same holds of it. These are claims in site/src/planning/growth.stet:

- Nothing that stands, or is promised, takes the daylight or the way home of a family in the promised town.
- Neither a tap nor building changes a promised piece or route. A tap only adds to the back of the queue, and a refused one leaves the town and the queue as they were.
- Every promised piece either stands or is in the queue. The queue is built in order, and the town begins nothing of its own until it's empty. That the law accepts each piece when its turn comes is checked on every call.

The proofs take the meanings of "wedge", "walk" and "support" from layout.stet, and assume that its sums on coordinates don't overflow.

## What's only tested
- That those meanings are the ones given above, and that the law accepts what it should.
- That the search grows a dense town on each hill, and copes with jagged ones. A separate flood fill checks that nobody is shut in. "Cheapest" weighs stone, walking, height, newly claimed sky, distance from the latest invitation, a toll for diverting the main street, and some whim. Nothing checks that the choice is the very cheapest.
- That an accepted tap puts a home within two squares of it in the queue, and that a refused one gets the right reason. Random quick taps are compared with the same taps made one home at a time.
- That nothing hides the quarry's stack. It's checked against every square that can be filled, the boats, and the camera's view of random towns in random windows.
- Rewinding and what it withdraws, the camera, and where villagers walk.
- What's shown. Tests with a GPU look for each kind of piece, the claims, the quarry, flying stone, a villager, boats, a gull and the lamps, and read the page's words. Another checks that a wedge is drawn in just the squares that it claims. Most decoration was only looked at, and all of it on a software GPU.

## The code
It's all in site/src. `rules/` is the law. `planning/` proposes pieces and queues them, and the law checks each one. `world.stet` gives them their timing, and `draw/` paints them, starting from `scene.stet`. There are no images, since shaders cut out every shape. `stage.stet`, `controls.stet` and `app.stet` are the page. An address such as `/?seed=7` fixes the families' whims.

The page uses Stet's look, icons, dialog, toasts, tooltips, shortcuts and gestures. It leaves extra/zoomable, which enlarges markup, because here the shaders have to redraw at each scale, and a drag sometimes draws.
