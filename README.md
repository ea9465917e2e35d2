# Hill Town Courtesy

Houses pile up a cliff one room at a time, and each has to leave its older neighbors their daylight and their way to the harbor. Nobody plans the alleys or the light wells. They're what the claims leave. It's written in Stet, and needs a browser with WebGPU.

    stet run     # serves it at http://127.0.0.1:8080
    stet prove   # proves the rules
    stet test    # runs the tests, some of them in Chromium

- **Drag** to draw a slope, or pick a hill, which asks first if that would replace your drawing. Then **tap** where the first family settles. A town takes about five minutes to grow, and a day lasts three.
- **Point** at a house to see its wedges of sky, its wells and its route, or at a gap to learn whose it is.
- **Tap** again to invite a family, as often and as fast as you like, and later ones will gather by the latest. If that would harm someone, their claim turns red and you're told who objects.
- **Order** a piazza or a bell tower by choosing it on the toolbar, or with the keys 2 and 3, and then tapping. Before you tap, pointing outlines what would be built, and the caption gives its stone.
- **Raise** a tower by tapping it while Bell tower is chosen. Each tap adds a storey.
- **Drag, pinch or scroll** to look closer. The toolbar pauses, hurries, shows every claim, or **rewinds** the town so that it can grow another way.
- **The camera** follows the town until you move it. "Show the whole town" glides it back. While it follows, or is zoomed right out, the whole of every roof, terrace and spire is in view, so the further out you zoom, the less you can drag the hill aside.
- **The title panel** covers no part of the town once the following camera has come to rest. If it would, the camera stands further back. In a view that you've moved yourself, it may cover anything.
- **Resizing the window** keeps the town framed. A view that you've moved keeps its middle and its scale, within the limits on zooming. If that leaves it zoomed right out, it shifts as far as it must to show the whole hill.
- **With a keyboard,** Tab to the picture. The arrows move a cursor that points, and draw the slope while Shift is held. Enter or Space taps, and + and − zoom.

## The rules
The town is a grid of squares. Each can hold a room, an arch, a half arch, a stair, a roof terrace or a storey of a bell tower.

- **Daylight.** A window claims a wedge that opens upward beside it: three squares, or five if it's wide. A wide one has a balcony, unless it's over a door. Nothing is ever built there. The wedge ends two storeys above the room. A storeroom has no window, and claims nothing.
- **Light wells.** A window also claims its well, which is the column next to it from above the wedge to the top of the town, whether it's wide or not. No room, terrace or storey of a tower is ever built there, and no window is made whose well holds one. Arches, half arches and stairs may be, and light reaches a window through any street that bridges its well. Only a well's empty squares can be pointed at as sky.
- **A way home.** A door claims one route to the harbor, which runs over floors and only changes level by stairs. Arches, half arches, stairs, terraces and a tower's gateway can be walked through, so they may be built on a route. A room may not.
- **Support.** A piece stands on rock or on another piece, but never on a terrace, and only a tower's own next storey stands on it. A half arch springs from the rock, room, arch or stair beside it.
- **The summit.** If stairs and arches could bring people to column 44 or beyond, they still can after any project, however much stone that would take. A site that would end this is passed over for the next best, and if there's none, a tap gets "Nobody can find a good site there." So is a site that would cut off more than a fifth of the squares that could be reached. Nothing can ever stand seaward of a tower and above its belfry's row, but a tower may keep the town low in that way.
- **Stone.** There are 1,260 blocks, in the town or in the quarry, counting paving and towers. A block counts as the town's from when it leaves the quarry. The quarry is on an islet seaward of the quay, so no slope or town hides its stack, and the camera keeps it in view unless you move that yourself.

A claim only goes when its room or its work does, by a rewind to an earlier town, and only a raised tower's sky ever moves. Roof tiles, spires, fountains, railings, window boxes, balconies, washing, the backs of alleys and the harbor are decoration, which takes no stone and blocks nothing.

## Invitations
- With Family chosen, a tap is either refused at once, with its reason, or brings one family. Its first room is at most two squares from the tap, counting across plus up or down, though the first family looks as far as it must. A refused tap changes nothing. A tap on a room whose stone has left the quarry only points at it.
- Invited families come in the order of their taps, once the project in hand is finished, and before the town begins anything else. Their plots are outlined, and the masons work faster while there's a queue.
- A tap is judged as though everything promised or begun already stood. So a waiting family has its daylight, its way home, its plots and its stone, though the ledger counts that stone in the quarry until it leaves. Its claims can be pointed at and shown, like anyone's.
- Pressing Rewind or starting over withdraws every invitation whose first room isn't built, and takes back any stairs that were begun for it. Pausing withdraws none, and a tap that's accepted ends a pause or a rewind.
- A press of Rewind that withdraws any invitation, order or raise stops there, with the town paused, or with a bare hill that's ready for a first tap. A press with nothing to withdraw rewinds the town. Holding a key down is one press.
- Newcomers gather by the latest tap whose family hasn't been withdrawn or rewound.
- No two families share a name, and no name changes. The first 40 have one surname each, and later ones have two, as the Rossi-Amato family does.

## Public works
- **A piazza** is three level squares in a row, each with a floor, paved at one go for 12 blocks. Paving fills no square, so routes may cross it, and it may lie in a wedge, a well or a tower's sky. Piazzas share no square. Its sky is its squares and all those above them. Villagers stroll there and linger.
- **A bell tower** is one column on a floor, at 4 blocks a storey, from a gateway up to a belfry. No storey is ever in a wedge or a well, and nothing rests on a tower or springs from it. Its sky is the belfry's row out to the sea, and the column above the belfry. It's ordered with the fewest storeys, from 5 to 12, that leave its sky clear, even of its own stairs, with the belfry inside the town. Its bell swings at noon, and is lit at night.
- **A work's sky** is clear of rock and masonry when it's ordered, and nothing is ever built there, not even a stair. Skies may overlap each other, wedges and wells. A work also claims a route to the harbor, from the piazza's middle or the tower's gateway.
- **A claim refuses only what would harm it.** A route refuses only a family, and only a piazza's sky refuses a piazza. Where claims overlap, works' skies object first, then windows, then routes, and the oldest of each.
- **An order** shares the invitations' queue and its rules, so it's refused on stone, on a waiting plot or outside the town. It takes the nearest site within two squares of the tap, and of those the one that takes the fewest blocks, with its stairs and arches. It brings no family, and doesn't change where newcomers gather.
- **Rewind** withdraws an unfinished work, and takes a finished one down whole, with its claims.
- **The choice** goes back to Family after an accepted order for a new work, or when the hill is bare again.
- **Pointing at a work,** built or waiting, shows its sky and its route. With Family or Piazza chosen, a tap on a storey whose stone has left the quarry only points at it. A tap on a piazza is a tap in its sky.

## Raising a tower
- With Bell tower chosen, a tap on any storey of a tower, built or waiting, orders one more for 4 blocks. It's accepted or refused at once, and waits its turn in the queue. The choice stays Bell tower.
- After an accepted raise, another tap at the same point of the window within two seconds goes to that tower, wherever the following camera has taken it. So does each tap after that, even once they're refused, and pointing there shows what the tap would do. The point may stray by up to 9 pixels. Changing the choice or moving the camera yourself ends this.
- The belfry moves up a row, with its bell, its spire and its sky, and leaves a plain storey behind. The old row is free from when the raise is promised, and the belfry is drawn there until the new stone lands. The sky keeps its age, so the tower still objects before any younger work.
- A tower never has more than 12 storeys, or its belfry outside the town. A tap beyond that gets "That tower is as tall as it can be.", whatever else might object.
- The new storey harms nobody, so another tower's sky, a wedge or a well refuses it, as does a quarry with less than 4 blocks unpromised. The refusal is in the usual words, and pointing at the tower shows any such claim beforehand.
- Where the tap would be accepted, pointing outlines the square above the belfry, and the caption is "Raising the bell tower would take 4 blocks."
- To Rewind, each raise is a project of its own. A waiting one is withdrawn, and a finished one comes off, with the belfry and its sky back where they were.

## Before a tap
In a founded town, wherever a tap would be accepted, a mouse or the keyboard's cursor outlines all that it would build, and the caption gives the total in place of any other words. The home, piazza or tower is bolder than its stairs and arches, then and while it waits. Pointing changes nothing, and a tap promises just what pointing showed, unless the town has changed since. A finger gets no outline before it taps. On a bare hill, a mouse or the keyboard's cursor outlines where the first family would settle, and a finger leaves no outline.

## Limits
- The search tries one way to each site, the cheapest, and drops the site if the room, its wedge, the work or its sky would be in that way. So now and then a tap is refused with "Nobody can find a good site there" when another way would do.
- The way to column 44 is the one that this search finds. Very rarely a raise would make it lose that way, and is refused in the same words.
- A reload loses the town, and a drawn slope.
- Refusals can briefly cover the town in a small window.
- A click goes to whatever is under it by then, even the second of a double click.
- Phones under 324 pixels wide aren't supported.

## What's proved
**The law** is the check that every piece has to pass. These hold for any slope and any order of building. They're claims in site/src/rules, and no other code can change a town except through the law.

- Every window's wedge is free of rock and masonry, and its well holds no room, terrace or storey of a tower.
- Every work's sky is free of rock and masonry.
- A piazza has a floor under all three squares, is wholly in town, and shares no square with another.
- A tower has at most 12 storeys, and no storey above a belfry. Nothing rests on it but its own next storey, and no half arch springs from it.
- Every door, piazza and tower has a route that can be walked to the harbor. It has a floor all the way, goes through no rock or room, and changes level only by stairs.
- Every piece is supported, and following its supports leads to rock, so no group of pieces floats.
- Stone in the town plus stone in the quarry is always 1,260, and the quarry never owes any.
- Building never changes the slope, an older piece or an older route, except that a raise turns the old belfry into a plain storey. The tower's sky keeps its age.
- The law refuses a piece just when it would break one of those rules, or its square is filled or out of town. A refused piece changes nothing.
- The reason for that refusal is true. Works' skies object first, then windows, then routes, and the oldest of each.
- The law never panics, whatever square or route it's given.

For these proofs, "wedge", "well", "sky", "walk" and "support" are defined in meaning.stet, which calls none of the law's code.

**Taps and the queue.** The *promised town* is the town as it will be once the queue is built, and all of the above holds of it too. These are claims in site/src/planning and world.stet:

- Nothing that's built or promised takes the daylight, the sky or the route of a waiting family or work. A tower's old sky stays clear until its raise is built.
- An accepted invitation adds one new family's home, with a door and a window, to the back of the queue. Unless it's the first, that's within two squares of the tap.
- An accepted order adds one piazza, or one whole tower of 5 to 12 storeys, within two squares, along with any stairs and arches. It brings no family, and doesn't change where newcomers gather.
- An accepted raise adds one storey to the tapped tower, for 4 blocks, and moves its belfry up. It changes no other piece, and brings no family. Only a raise or a rewind moves a belfry.
- A refused tap leaves the town, the queue and the choice as they were.
- An invitation or an order is refused only if its square is filled, spoken for or out of town, it would harm a claim there, the stone is short, or the search finds no site.
- A raise is refused as too tall just when the tower has 12 storeys or its belfry is in the top row. Otherwise it's refused only for a sky or a window that it would harm, for want of stone, or for losing the way to column 44.
- If the search finds a way to column 44 or beyond, it still finds one after any project is promised, whether that's a home, a room, a terrace, a work or a raise.
- Pointing doesn't change the town. The plan behind the outline is never out of date: there's one just if a tap there would be accepted, and that tap promises exactly that plan, even when it repeats a raise.
- A bare hill has one plot to outline while a mouse or the keyboard's cursor points, and otherwise none.
- The choice is Family on a bare hill, and after an accepted invitation or order. After a raise it stays Bell tower.
- Every promised piece either stands, or waits in the queue with its stone kept for it in the quarry.
- The queue is built in order, the law accepts each piece when its turn comes, and the town begins nothing of its own until the queue is empty.
- Every tower goes up to a belfry, unless its next storey is at the front of the queue. So no rewind leaves a stump.
- Only rewinding or starting over takes back a piece or a route, built or promised, and a rewind never begins by itself.
- A rewind goes back to an earlier town, and whatever still stands keeps its route.
- Pressing Rewind withdraws every waiting invitation, order and raise. A press that withdraws any takes down no room, finished work or finished raise, and leaves the town paused, or the bare hill ready to build on. So nothing more comes down until Rewind is pressed again, or the viewer starts over.

**The search** lists sites, puts a cost on each, and tries them on a copy of the town. A site is *courteous* if it passes that trial. It's proved that the law accepts all of such a site's pieces, and that among the courteous sites on the list:

- An invited family takes the nearest, and of those the cheapest. So does a public work, whose cost is its stone.
- For a newcomer, the search picks the cheapest, give or take a whim worth less than 30 steps of walking. That cost counts the distance from the latest invitation that hasn't been withdrawn or rewound, and a toll for diverting the main street, which is the town's way on inland.
- For a family's next room, it picks the cheapest that's off the main street, with the same whim.
- It comes back with nothing only if there's no such site to choose.

**The page.** Start over and the hills' buttons act only if the viewer says yes, or the slope is found to be one of the three hills. Telling those from a drawing is only tested.

**Where the proofs stop.** These are only tested:

- **That the search's way to column 44 is real.** After each project in random towns, its stairs and arches are laid by the law's rules, and walked by a separate flood fill. The rule about a fifth of the squares is only tested too.
- **That anything gets built.** The proofs say what may be built, and in what order. They don't say that the search lists every site at its right cost, that the town takes up what the search picks for a newcomer or a next room, or that the masons keep working.
- **What a tap means:** which square it's on, whether it counts as a raise, and whether it repeats one.
- **What each piece costs,** apart from a raise.
- **All that's drawn or written on the page,** including the outline and the ledger, and the rest of what the controls do.

Outside the law, nothing is proved about a call that panics. A slip in the search's sums could stop it in that way, but would build nothing unlawful.

## What's only tested
- That meaning.stet says what the rules above do. The law is tried on each kind of square, and on routes over air, through rock and up a stair to the wrong column.
- The list of sites and their costs, which weigh stone, walking, height, party walls and newly claimed sky. In random towns, each low home that the law would take today is on the list at a plainly worked cost, and the walks match a separate flood fill. The way to a site is the cheapest that the search's own moves give, and other stairs and arches might be cheaper still, or reach a site that it drops.
- The sites for works, and their stairs and arches. In random towns, wherever people can walk, a work is offered just as the law would take it. The count of a tower's storeys is proved to be the fewest that clear the masonry that it's given, but it's only tested that it's given the town with the tower's own stairs.
- That the search finds sites at all: the first tap is accepted on random slopes, nobody is shut in on jagged ones, and over seeds 1 to 20 Settle gives each hill a median of at least 24 families and 150 rooms. Whose turn it is to build is tested too.
- Which square a tap or a pointer is on, the words of a refusal, and whether one that finds no home blames the quarry. Random quick taps are compared with the same taps made one home at a time.
- That names differ. All are compared, for as many families as there are blocks of stone.
- That a rewind takes back whole projects, stairs and all, and each raise by itself, and that the picture keeps up with random taps, pauses and rewinds.
- That a town which never walled off its hill, and has no raises, grows as it used to. Four recorded towns are compared piece by piece, and two by their totals. Random raises are compared with a plain model, and take no square that a way could have used.
- That nothing hides the quarry's stack. It's checked against every square that can be filled, the boats, and the camera's view of random towns in random windows.
- The viewer's input: that a pinch or a drag of the camera never draws, that a blank canvas takes none, that a finger goes on pointing at what it tapped, that a keyboard does what a mouse does, that a held key presses Rewind once, that random runs of taps after a raise go to its tower, and that a hill's button asks just when there's a drawing to lose. Any claim that would refuse a tap can be seen beforehand, and is named too unless the tap is a raise.
- The camera. Roofs, terraces and spires are looked for in random windows after random moves, and in each frame of some hurried towns. Random views are resized. In random windows, nothing that's painted of a town on a cliff is behind the title panel, and a town that's clear of it is framed as if there were none.
- The masons' pace, where villagers walk and linger, and when the bell swings.
- That the page works out the outline whenever the pointer or the town changes, and draws it and its total. Its speed was only measured: in Chromium a new square takes about 3 ms, and seldom more than 8.
- What's shown. Tests with a GPU look for each kind of piece, a fountain, a tower, a raised spire, the claims, an outline, the quarry, flying stone, a villager, boats, a gull and the lamps, and read the page's words. Others check that a tower keeps its belfry and spire while it's raised, that a wedge, a well or a work's sky is drawn in just the squares that it claims, and that a well is the fainter, and no brighter where several overlap. Most decoration was only looked at, and all of it on a software GPU.

## The code
It's all in site/src. `rules/` is the law, and its meaning.stet must never be merged with the checks in layout.stet. `planning/` proposes pieces and queues them, and the law checks each one. `world.stet` gives them their timing, and `draw/` paints them, starting from `scene.stet`. There are no images, since shaders cut out every shape. `stage.stet`, `controls.stet` and `app.stet` are the page. An address such as `/?seed=7` fixes the families' whims.

The page uses Stet's look, icons, dialog, toasts, tooltips, shortcuts and gestures. It leaves extra/zoomable, which enlarges markup, because here the shaders have to redraw at each scale, and a drag sometimes draws.
