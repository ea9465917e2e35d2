# Hill Town Courtesy

Houses pile up a cliff one room at a time, and each has to leave its older neighbors their daylight and their way to the harbor. Nobody plans the alleys or the light wells. They're what the claims leave. It's written in Stet, and needs a browser with WebGPU.

    stet run     # serves it at http://127.0.0.1:8080
    stet prove   # proves the rules
    stet test    # runs the tests, some of them in Chromium

- **Drag** to draw a slope, or pick a hill. Then **tap** where the first family settles. A town takes about five minutes to grow, and a day lasts three.
- **Point** at a house to see its wedges of sky and its route, or at a gap to learn whose it is.
- **Tap** again to invite a family, and later ones will gather there. If that would harm someone, their claim turns red and you're told who objects.
- **Drag, pinch or scroll** to look closer. The toolbar pauses, hurries, shows every claim, or **rewinds** the town so that it can grow another way.

## The rules
The town is a grid of squares. Each can hold a room, an arch, a half arch, a stair or a roof terrace.

- **Daylight.** A window claims a wedge that opens upward beside it: three squares, or five if it has a balcony. Nothing is ever built there. The wedge ends two storeys above the room, so a street may bridge an alley higher up. A storeroom has no window, and claims nothing.
- **A way home.** A door claims one route to the harbor, which runs over floors and only changes level by stairs. Arches, stairs and terraces can be walked through, so they may be built on a route. A room may not.
- **Support.** A piece stands on rock or on another piece, but never on a terrace. A half arch springs from the rock, room, arch or stair beside it.
- **Stone.** There are 1,260 blocks, in the town or in the quarry. A block counts as the town's from when it leaves the quarry.

Rewinding goes back to an earlier town, so a claim only goes when its room does. Roof tiles, railings, window boxes, balconies, washing, the backs of alleys and the harbor are decoration, which takes no stone and blocks nothing.

## What's proved
These hold for any slope and any order of building. They're claims in site/src/rules/town.stet, and no other module can write a Town's fields.

- Every window's wedge is free of rock and masonry.
- Every door has a route that starts at its doorstep and can be walked to the harbor.
- Every piece is supported, and following its supports leads to rock, so no group of pieces floats.
- Stone in the town plus stone in the quarry is always 1,260, and the quarry never owes any.
- Building never changes the slope, an older piece or an older door's route. A refused piece changes nothing.

The proofs take the meanings of "wedge", "walk" and "support" from layout.stet, and assume that its sums on coordinates don't overflow.

## What's only tested
- That those meanings are the ones given above, and that the law accepts what it should.
- That the search grows a dense town on each hill, and copes with jagged ones. A separate flood fill checks that nobody is shut in. "Cheapest" weighs stone, walking, height, newly claimed sky, distance from the latest invitation, a toll for diverting the main street, and some whim. Nothing checks that the choice is the very cheapest.
- Rewinding, the camera, and where villagers walk.
- What's shown. Tests with a GPU look for each kind of piece, the claims, the quarry, flying stone, a villager, boats, a gull and the lamps, and read the page's words. Another checks that a wedge is drawn in just the squares that it claims. Most decoration was only looked at, and all of it on a software GPU.

## The code
It's all in site/src. `rules/` is the law. `planning/` proposes pieces, and is never trusted. `world.stet` gives them their timing, and `draw/` paints them, starting from `scene.stet`. There are no images, since shaders cut out every shape. `stage.stet`, `controls.stet` and `app.stet` are the page. An address such as `/?seed=7` fixes the families' whims.

The page uses Stet's look, icons, dialog, toasts, tooltips, shortcuts and gestures. It leaves extra/zoomable, which enlarges markup, because here the shaders have to redraw at each scale, and a drag sometimes draws.
