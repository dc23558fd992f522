# The Loose Paving Stones

This is a toy for anyone who enjoys puddles. The paving crew ran one slab short, and now the whole sidewalk is a little loose. Step on a damp corner, and the slab tips, its neighbors heave, and water squirts from a joint some way off. The jets carry sand out with them, so the wobbles spread.

It's a web page that draws on a 2D canvas, written in Stet. Stet's pages are experimental, and this one has only been tried in Chromium.

## Try it

You need Stet, and Node 22.15 or later. Run this in the project's folder, and open the address that it prints:

    stet run --watch

The counts along the bottom start at 3,188 grains under slabs, 0 washed out, and 15 of 27 wobbly slabs. The boot hovers over a loose corner of the second slab in the third row. Click where its shadow is, or leave the pointer alone and press Tab and then Space.

Three jets come up. A second later the caption says "That came up 4 slabs along the puddle.", unless the pigeon has strolled into one. The counts then say 3,173 grains under slabs, 15 washed out, and still 15 of 27 wobbly.

## How to play

Choose a tool by its button or its key, and press on the sidewalk.

| Key | Button | What it does |
|-|-|-|
| 1 | Boot | Press anywhere to step there. Drag to rock a slab from side to side. |
| 2 | Cart | Press where it should go, or drag to lead it. |
| 3 | Slide | Press a slab that has an arrow, to push it toward the gap. |
| 4 | Broom | Drag to sweep up sand. Hold still on a wobbly slab, and the sand goes under it. |
| 5 | Call | Press a row, and someone walks along it. |
| P | Peek under | It shows the heaps, the puddles, and where a load falls among its supports. |
| M | Mute | It turns the sound off or on. |

With the focus on the sidewalk, the arrow keys move and Space presses. The note on the wall has eleven dares to try, one of which concerns the pigeon.

## The rules

### Slabs and their loads

The sidewalk has four rows of seven places. Each has a slab, except for one *gap*. The shops are to the north, and the cart starts on the cobbles to the west.

A slab lies on nine heaps of sand. A heap of 12 grains or more is a *support*, and a lower one is a *hollow*. A slab is *wobbly* if one of its corners is hollow, and otherwise it's *firm*.

A slab's *load* is where its own 30 kg and all that stands on it come down together, to the millimeter. The boot weighs 70 kg while it's down, each of the cart's four wheels 45 kg, a passer-by 30 to 90 kg, and the birds and the broom nothing. A slab tips when its load falls outside its supports. So even a firm slab tips, and can squirt, under a boot within about 4 cm of its edge, which is outside its heaps.

### Water and sand

A slab's hollows are one pool, even with a row of three supports between them. Pools join into a *puddle* wherever two hollows face each other across a joint.

A slab that tips squeezes its puddle. The water lifts the slabs that it's forced under, without tipping them, and comes up as *jets* at some of the puddle's joints. The sidewalk's outer edges are joints too. The side of a slab that faces the gap isn't one, so it lets no water out, and nothing drains into the gap. Water isn't counted as sand is, and soaks back in from the wet ground.

Each jet washes grains out from the heaps along its joint, and throws them onto the surface. A grain in the gap or in the air counts as on the surface too. The jet also leaves wet patches, which dry in time. A patch belongs to its slab, so one that lies across a joint parts there, and what fell in the gap wets no slab.

### The boot

Even the briefest tap keeps the boot down for a quarter of a second. Once a press ends, the boot finishes its step where it was let go, whatever the pointer, a finger or the arrow keys do, and only then follows. A second press starts a new step at once.

### The cart

Each wheel is a load, so the cart pumps the slabs that it crosses. Once it has stopped, it may go on pumping for a moment, while its jets wash out its own supports. It may hide some or all of a bird that's under it.

With the cart in hand, the pointer and the arrow keys also reach the cobbles at the west end. Press there, and the cart rolls back to where it started and swings its rear wheels off the slabs.

### Sliding

A push moves all the slabs from the pressed one up to the gap, and needs them to be in line with it. It's refused if a wheel is on one of them or in the gap, or if someone stands on one or is stepping onto it. Just the slabs that can be pushed have arrows.

A slab takes its sand along, which reroutes the puddles. So a slide stops all water, however far away, but for the droplets that are already in the air. The slab that fills the gap is packed with any sand that was swept in there, and may sit firm again.

### Brushing sand under a slab

The other way to mend a slab is to sweep sand onto it, and hold the broom still. That works on any wobbly slab, whatever stands on it. Holding over the gap does nothing.

- **Holding still.** The broom is still while it's pressed, on one slab, and within 50 mm of where it stopped. That's where it first rests for a twentieth of a second, so a sweep can end in a hold. A smaller slip sweeps as any stroke does. Going further, or onto another slab, starts a new hold.
- **The grains.** After one second a grain goes under the slab, and another every tenth of a second. Each is the nearest to the broom of those that lie on that slab within its reach of 260 mm. It goes under the hollow corner that's nearest to being a support. It changes no other slab's sand, and lowers no heap.
- **Water and loads.** A corner that becomes a support stops any water whose route it blocks, and no other. A tipped slab settles on its new support without pumping.
- **Stopping.** A hold ends when the slab is firm, when no such grain is left, or when the broom moves on or is let go. One that has ended doesn't start again by itself, even if more sand lands. If not even the first grain can go, the hold is refused.

### Passers-by

- **Calling.** Pointing shows the footprints of a walk, round the gap and the cart as they are now. People come from the nearer end, or the east on a tie, and in turn: a shopper of 60 kg, a courier of 90, a child of 30. While three are walking or waiting, a call is refused, and uses no turn. Someone who has stepped off isn't one of the three. They walk in from 1.2 m away, and out as far. Where the window shows more than that, they fade.
- **Walking.** If the way is clear, the first step lands a second after the press, and another every half second. A slab gets two: 150 mm before its middle and 100 to their left, then 150 past it and 100 to their right. On a turn, the second goes by the way that they mean to leave. All their weight is on the foot last put down, and they ride the slab as it tips.
- **Giving way.** They go round the gap, the cart and each other, from slab to adjoining slab, and return to their row as soon as they can. They never share a slab with a wheel or a person, or step on one that's gliding. They keep clear of the cart's sides, and off a slab that its tray or handle hangs well over, and are painted behind it or in front as they stand. They pass the parked cart on the cobbles, so it blocks no row. The cart waits for anyone in its way.
- **Queuing.** Someone going the same way is followed, so calls along one row form a queue, and queuing isn't being stuck.
- **Dead ends.** They stay out of any slab of their row that they'd only back out of again. That's so whether it's straight ahead or they'd be returning to it, and even if it's open on its far side. So while nothing else moves, someone alone who has a way across never steps back onto a slab that they've left. If nothing leads across at all, they walk along their row as far as they can, and wait there.
- **Giving up.** After three seconds with no way on, they give up and leave by the nearest free edge, taking the north one only if there's no other. People who keep dodging each other are never stuck, which happened in about one of 2,500 random jams. So anyone who hasn't stepped off 20 seconds after the last press gives up, even with a way on. If things are left alone, then, everyone is gone within 30 seconds, and the cart gets where it was sent.
- **Soaking.** A jet that comes up less than 450 mm from the foot that someone has on a slab soaks them, whoever pumped it, and they flinch and drip. A second jet soaks them again. "Soaked" counts them at once, and "dry" when they step off the far end unsoaked. Nobody is counted twice, and someone who gives up dry is in neither.

### The caption

The line below the sidewalk gives the latest news for four seconds, and otherwise the tool's hint. Taking a tool or switching Peek clears the news. Anyone who's soaked is named for at least two seconds, in place of other news.

A *refusal* says why a press did nothing. There are six:

| Tool | The caption says |
|-|-|
| Slide | "Only a slab that's in line with the gap can slide.", or else "The cart is in the way.", or else "Someone is in the way." |
| Broom | "This slab is firm already.", or else "Sweep some sand onto it first." |
| Call | "The sidewalk is busy enough." |

A refusal stays up for two seconds, whatever the water, the birds or the people do, and only something that you do replaces it sooner. While someone is being named, it follows their name, whichever came first.

While the broom is held, the caption counts that hold's grains, in the words that it uses for a slide. The count is treated as a refusal is. It keeps counting after any names, and stays for two seconds after the last grain.

### Dares

The card of dares folds when the sidewalk is pressed. Three of them need a word of explanation:

- "Firm up a slab with sand in the gap" needs the gap, so brushing doesn't tick it.
- "Lay a path where nothing tips" is done when someone crosses, and no slab is tipped while they stand on it.
- "Soak someone with your boot" needs a jet from a slab that bore only the boot.

A dare that's done stays done in that browser, in all its tabs, and there's no chime for it as the page opens. "Start the dares again", on the open card, clears them for good, and any that the sidewalk still meets is ticked afresh. If nothing can be saved, they last until the page is closed, and a save that can't be read counts as none done.

### A new sidewalk

A reload lays the first sidewalk again, and "Lay a new sidewalk" lays another. That clears the people and their counts, and begins again with the shopper. For ten seconds, Undo brings all that back. After several new sidewalks in a row, it goes back to the last that was played on.

### The window

Every tool and count fits at 320 by 640, and so does the longest caption. The caption's height is fixed, so it never moves the sidewalk. The notice with Undo has a strip of its own along the bottom of the window, so it covers no slab and no button, and nothing shifts as it comes and goes.

Leaving the window ends a press and lifts the boot. While the tab is hidden, the sidewalk and everything on it wait, and so does the naming of someone soaked, though other news runs out. If the browser restarts its graphics, the whole picture comes back by itself, with the game as it was.

### Limits

These are known, and meant to stay:

- Undo's ten seconds run on in a hidden tab.
- Where grains land depends on the frame rate, so the same play needn't give the same sand.
- A save that names an unknown dare counts as unreadable.
- In a very low window, or with enlarged text, the folded card may cover some slabs.
- A press by mouse lasts until all its buttons are up.

## What's proved and what's tested

A proof covers every way of playing, while a test covers just the cases that it tries. The proofs are about what happens to the sand, water, slabs and people. Throughout, it's only tested that a press reaches its tool and acts on the slab that you point at, that the page draws what happened and shows the right counts and captions, and that the right slabs count as wobbly.

**Sand is counted in whole grains, each under a slab or on the surface.** These rules are proved:
- Those two counts always add up to what the crew put down.
- Squeezing a slab moves no grain, and nor does water seeping back.
- When a jet washes out sand, it takes a grain for every six drops, or all that's left, and only from the six heaps along its joint. The grains land within a slab's width of the jet in each direction.
- A slid slab keeps its heaps, and gains just the sand that lay in the gap, as far as it has room. The grains on top ride along, and those on other slabs stay put.
- Sweeping moves no heap, and no grain that's in the gap.
- Neither the broom nor a slide takes a grain that's still in the air, or changes where it will land.

It's only tested that a jet does wash out sand, that the wobbles spread, that sand from the gap goes under the corners, and that a thrown grain comes down. The same goes for which heap a jet wears first, how far the broom reaches, and where it takes a grain.

**Each grain that's brushed under a slab lay on top of it, and no other slab's sand changes.** These rules are proved:
- The grain that a held broom takes is the nearest of those that have landed on that slab and are in reach. Every other grain stays where it is.
- It goes under that slab's tallest hollow corner. No other heap changes, under that slab or another, so none is lowered.
- A grain can be brushed under a slab exactly when the slab is wobbly and has one in reach.

It's only tested that holding the broom does brush grains in, at the stated pace and whatever stands on the slab, that its reach is 260 mm, and that a tipped slab settles without pumping. The same goes for when it counts as still, and when a hold ends.

**A slab tips only when its load falls outside its supports.** These rules are proved:
- After every frame, each slab's load is where it balances with the wheels, boot and feet that are on it, to a millimeter each way.
- The boot weighs only where it's being pressed, or else where it last was. Moving between presses never shifts its weight.
- A slab only tips over a line that has its load on one side, and none of its supports on that side. So it never tips under a load that three supports could share.
- Every slab keeps its middle support, so a bare one never tips. Water that lifts a slab at rest doesn't tilt it.

It's only tested that a slab does tip when its load is outside its supports. That's tried for all 511 sets of supports at 81 loads each, a millimeter to either side of the supports' outline, and in generated play. It's also only tested that the load's side is the one that sinks, and that a slab takes a moment to fall back level.

Where the wheels are, when a press ends, and when the boot is down are only tested too. The tests check that the cart reaches its goal without a jump, that no wheel leaves the sidewalk except at the west end, and that a press on the cobbles has every wheel off the slabs within eight seconds.

**Water squirts only from joints connected to the squeezed puddle.** These rules are proved:
- Only a tipped slab starts a jet, and no tool starts water at a new place by itself. A squeeze's jets hold exactly the water that the slab lost.
- Squeezing a tipped slab that has four drops or more under it makes a jet, unless its puddle has no way out.
- Until a jet stops, it has an unbroken route of hollows back to that slab. A slide stops every jet, even one that hasn't come up yet. A brushed grain stops just the water whose route it blocks, and starts none.
- A jet comes up on the joint right beside the last hollow of its route, and never on a side that faces the gap.
- When the page traces a puddle, it misses no slab that the puddle runs under, and no joint beside its hollows.

It's only tested when a step squeezes its slab, which of the puddle's joints squirt, that the water then comes up, and that it soaks back in.

**There's always exactly one gap.** That's proved, and so are these rules:
- A single slab slides exactly when it's next to the gap, and changes no other slab.
- A push moves the gap to the pushed slab exactly when the two are in line, no wheel is on that line or in the gap, and nobody is on that line or stepping onto it. It changes no slab off that line.
- Wherever the cart and the people are, the page works out correctly which slabs a push would move. That's those from the pushed one up to the gap, or none if the push would be refused.
- No press pulls a slab from under a wheel, or pushes one onto a wheel.
- A slab that slides arrives with just the wet patches that it had, and no other slab's patches change.

It's only tested that the slabs of a line keep their order, and glide into place from wherever they are. It's only tested that the arrows are drawn on the slabs that can be pushed, and are bold on those that a press under the pointer would move. The same goes for which slabs a splash wets, even while they glide, and that the patches dry.

**Nobody ever stands in the gap, and passers-by come in turn.** These rules are proved:
- Nobody ever has their weight in the gap, or is stepping into it.
- A slab that someone stands on or is stepping onto has no wheel and nobody else on it, and no press moves it.
- A call is refused exactly when three people haven't yet stepped off, and then uses no turn. Otherwise it brings the next in turn.
- A slab's two footprints are on that slab, at the distances given under Walking. That people step on them is only tested.
- Nobody starts toward a slab that's known to be gliding. Finding those slabs is only tested.

The rest of how they walk is only tested: that they walk at all, their pace, which way they go round, dead ends, giving up, and that a cart that has waited for them rolls on. The 30 seconds in which everyone is gone and the cart arrives are tried after generated play.

**Someone is soaked exactly when a jet comes up within reach, and is counted once at most.** These rules are proved:
- As a jet comes up, it soaks just those whose foot is down on a slab and less than 450 mm away. "Soaked" goes up by those of them who weren't counted yet. Walking adds nobody to that count.
- The soaked, the dry and those still to be counted never add up to more people than were called.

It's only tested that nothing but a jet soaks anyone, and that "dry" goes up as someone steps off the far end, and not when they give up.

**The rules about the caption, the dares, a new sidewalk and the window are only tested.** The longest caption is tried at 26 sizes of window, and the notice with Undo at 70. A script tries two real restarts of Chromium's graphics, and the loss of each kind of canvas by itself. The sounds are played during the page tests, but nothing checks what they sound like.

**The proofs don't show that the page never panics or hangs.** Where the prover doesn't settle them, the page checks as it runs that no number overflows, that a heap has 0 to 24 grains, that the grains stay on the sidewalk, that the cart has room to turn, and that the crew lays one gap and a support under each slab's middle.

## The code

These commands check it and ship it. The tests need Chromium.

    stet test           # runs the tests
    stet test --scripts # also runs test/, which restarts Chromium's graphics
    stet prove          # proves the claims
    stet release        # writes the site to site/dist

The program is in site/src, and its styles and layouts are in site/style.css. proofs/found holds the results of the prover's longer searches, and saved/ the layout of the dares that the browser keeps.

- rules/ has the sand, the balance and the puddles, in whole grains and millimeters, with their claims. walking.stet has the routes that people take, which are only tested.
- play/ sets them in motion. It's plain values too, and knows nothing of the page.
  - street.stet has the `Street`, and the claims that hold of it at all times. Its parts are in street/. There hand.stet passes each press to a tool, each tool has a file, frame.stet and water.stet let time pass, and specs.stet has the spec functions.
  - boot.stet, cart.stet, birds.stet and walker.stet each move one thing, rocker.stet moves a slab, and spray.stet the water above ground. hold.stet times a broom that's held still.
  - wayfinding.stet proposes each person's next step, and crowd.stet decides whether it's safe.
  - happenings.stet lists what the street reports, including the refusals. captions.stet, noises.stet and dares.stet decide what to say, play and tick.
- picture/ paints it. There are no image or sound files.
- game.stet has the page's state, stage.stet the canvas and its input, and app.stet puts the views together.

A file's tests are beside it. The page tests are at the top of site/src, with a file for each subject, such as stepping.tests for the boot. The helpers that tests share are in player.tests for the page, play/playing.tests for a `Street`, and rules/fixtures.tests and rules/pavement.fakes for a sidewalk. The spec functions and the tests' plain models work each rule out afresh, so keep them apart from the code that they check.

The page uses Stet's look, icons, dialog, toasts, tooltips and shortcuts. It leaves out extra/zoomable and extra/gestures, since the whole sidewalk always fits on the screen, and a press has to act at once, without waiting to see whether it's a tap or a pan.
