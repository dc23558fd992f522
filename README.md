# The Loose Paving Stones

The paving crew ran one slab short, and now the whole sidewalk is a little loose. Step on a damp corner, and the slab tips, its neighbors heave, and water squirts from a joint some way off. The jets carry sand out with them, so the wobbles spread.

It's a web page that draws on a 2D canvas, written in Stet. Stet's pages are experimental, and this one has only been tried in Chromium.

    stet run --watch    # serves it, and prints the address
    stet test           # needs Node 22.15 or later, and Chromium
    stet test --scripts # also runs test/, which restarts Chromium's graphics
    stet prove
    stet release        # writes the site to site/dist

## How to play

| Key | | |
|-|-|-|
| 1 | Boot | Press anywhere. Drag to rock a slab from side to side. |
| 2 | Cart | Press where it should go, or drag to lead it. Each wheel is a load. Press the cobbles at the west end, and it rolls back to where it started and swings its rear wheels off the slabs. |
| 3 | Slide | Press a slab that has an arrow: one that's in line with the gap, where neither the cart nor a person is in the way. It takes its sand along, which reroutes the puddles. |
| 4 | Broom | Sweep sand onto a wobbly slab and hold still, and the sand goes under it. Or sweep it into the gap, and the next slab to slide there is packed with it. Either way, the slab may sit firm again. |
| 5 | Call | Press a row, and someone walks along it. Pointing shows the footprints of that walk, round the gap and the cart as they are now. |
| P | Peek under | Shows the heaps, the puddles, and where a load falls among its supports. |
| M | Mute | Turns the sound off or on. |

With the focus on the sidewalk, the arrow keys move and Space presses, and with the cart in hand the arrows also reach the cobbles. The note on the wall has eleven dares, one of which concerns the pigeon, and it folds when the sidewalk is pressed. Laying a new sidewalk can be undone for ten seconds, and after several in a row, Undo goes back to the last that was played on. That notice has a strip of its own along the bottom of the window, so it covers no slab and no button, and nothing shifts as it comes and goes.

## The rules

A slab lies on nine heaps of sand. One of 12 grains or more is a *support*, and a lower one is a *hollow*. A slab's hollows are one pool, and pools join into a *puddle* wherever two hollows face each other across a joint. A slab's *load* is where its own 30 kg and all that stands on it come down together, to the millimeter. The boot weighs 70 kg while it's down, each of the cart's four wheels 45 kg, a passer-by 30 to 90 kg, and the birds and the broom nothing. Water lifts the slabs that it's forced under, and doesn't tip them.

- The sidewalk's outer edges are joints, and jets come up there too.
- Nothing drains into the gap. The side of a slab that faces it lets no water out.
- A slab's hollows are one pool even with a row of three supports between them.
- A slide stops all water, however far away, but for the droplets that are already in the air.
- A firm slab tips, and can squirt, under a boot within about 4 cm of its edge, which is outside its heaps.
- Even the briefest tap keeps the boot down for a quarter of a second. Once a press ends, the boot finishes its step where it was let go, whatever the pointer, a finger or the arrow keys do, and only then follows. A second press starts a new step at once.
- A parked cart may go on pumping for a moment, while its jets wash out its own supports.
- If the browser restarts its graphics, the whole picture comes back by itself, with the game as it was.
- A reload lays the first sidewalk again, but the dares that are done stay done in that browser, in all its tabs, with no chime as the page opens. "Start the dares again", on the open card, clears them for good, and any that the sidewalk still meets is ticked afresh. If nothing can be saved, they last until the page is closed, and a save that can't be read counts as none done.

Every refusal stays up for two seconds, whatever the water, the birds or the people do, and only something that you do replaces it sooner. While someone is being named as soaked, it follows their name, whichever came first.

These limits are meant:

- Undo's ten seconds run on in a hidden tab.
- Where grains land depends on the frame rate, so the same play needn't give the same sand.
- A save that names an unknown dare counts as unreadable.
- In a very low window, or with enlarged text, the folded card may cover some slabs.

### Brushing sand under a slab

- **Holding still.** The broom is still while it's pressed, on one slab, and within 50 mm of where it stopped. That's where it first rests for a twentieth of a second, so a sweep can end in a hold. A smaller slip sweeps as any stroke does. Going further, or onto another slab, starts a new hold.
- **The grains.** After one second a grain goes under the slab, and another every tenth of a second. Each is the nearest to the broom of those that lie on that slab within its reach of 260 mm. It goes under the hollow corner that's nearest to being a support. That works on any wobbly slab, whatever stands on it. It changes no other slab's sand, and lowers no heap.
- **Stopping.** A hold ends when the slab is firm, when no such grain is left, or when the broom moves on or is let go. One that has ended doesn't start again by itself, even if more sand lands. Holding over the gap does nothing.
- **The caption** counts this hold's grains in a slide's words. If none can go after that second, it says "This slab is firm already.", or else "Sweep some sand onto it first." Those two are refusals, and the count is treated as one: it follows the name of anyone who's soaked, keeps counting, and stays for two seconds after the last grain.
- **Water and loads.** A corner that becomes a support stops any water whose route it blocks, and no other. A tipped slab settles on its new support without pumping.
- "Firm up a slab with sand in the gap" needs the gap, so brushing doesn't tick it.

### Passers-by

- **Calling.** They come from the nearer end, or the east on a tie, and in turn: a shopper of 60 kg, a courier of 90, a child of 30. While three are walking or waiting, a call is refused with "The sidewalk is busy enough.", and uses no turn. Someone who has stepped off isn't one of the three. They walk in from 1.2 m away, and out as far. Where the window shows more than that, they fade.
- **Walking.** If the way is clear, the first step lands a second after the press, and another every half second. A slab gets two: 150 mm before its middle and 100 to their left, then 150 past it and 100 to their right. On a turn, the second goes by the way that they mean to leave. All their weight is on the foot last put down, and it's a load like the boot's.
- **Giving way.** They go round the gap, the cart and each other, from slab to adjoining slab, and return to their row as soon as they can. They never share a slab with a wheel or a person, or step on one that's gliding. They also keep off a slab that the cart's tray or handle hangs well over. They pass the parked cart on the cobbles, so it blocks no row. The cart waits for anyone in its way. No push moves a slab that someone stands on or is stepping onto, and the caption then says "Someone is in the way."
- **Queuing.** Someone going the same way is followed, so calls along one row form a queue, and queuing isn't being stuck.
- **Dead ends.** They stay out of any slab of their row that they'd only back out of again, whether it's straight ahead or they'd be returning to it. So while nothing else moves, someone alone who has a way across never steps back onto a slab that they've left. If nothing leads across at all, they walk along their row as far as they can, and wait there.
- **Giving up.** After three seconds with no way on, they give up and leave by the nearest free edge, taking the north one only if there's no other. Anyone who hasn't stepped off 20 seconds after the last press gives up, even with a way on. That's what keeps people who dodge each other within the 30 seconds below, and it happened in about one of 2,500 random jams.
- **Soaking.** A jet that comes up less than 450 mm from the foot that someone has on a slab soaks them, whoever pumped it, and the caption names them for at least two seconds. A second jet soaks them again. "Soaked" counts them at once, and "dry" when they step off the far end unsoaked. Nobody is counted twice, and someone who gives up dry is in neither.
- **Their dares.** A path is laid when someone crosses and no slab is tipped while they stand on it. The boot soaks someone if the slab that pumped the jet bore only the boot.
- A new sidewalk clears the people and their counts, and begins again with the shopper. Undo brings all that back.
- If things are left alone, everyone is gone within 30 seconds, and the cart gets where it was sent.

### What's proved and what's tested

The proofs are about what happens to the sand, water, slabs and people. In all the rules below, these parts are only tested:
- That a press reaches its tool, and acts on the slab that you point at.
- That the page draws what happened, and shows the right counts and captions.
- That a slab counts as *wobbly* when one of its corners is hollow, and as *firm* otherwise.

**Sand is counted in whole grains, each under a slab or on the surface.** A grain in the gap or in the air counts as on the surface.
- Proved: those two counts always add up to what the crew put down.
- Proved: squeezing a slab moves no grain, and nor does water seeping back.
- Proved: when a jet washes out sand, it takes a grain for every six drops, or all that's left, and only from the six heaps along its joint. The grains land within a slab's width of the jet in each direction.
- Proved: a slid slab keeps its heaps, and gains just the sand that lay in the gap, as far as it has room. The grains on top ride along, and those on other slabs stay put.
- Proved: sweeping moves no heap, and no grain that's in the gap.
- Proved: neither the broom nor a slide takes a grain that's still in the air, or changes where it will land.
- Only tested: that a jet does wash out sand, and which heap goes first; that the wobbles spread; that sand from the gap goes under the corners; that a thrown grain comes down; and how far the broom reaches, and where it takes a grain.

**Each grain that's brushed under a slab lay on top of it, and no other slab's sand changes.**
- Proved: the grain that a held broom takes is the nearest of those that have landed on that slab and are in reach. Every other grain stays where it is.
- Proved: it goes under that slab's tallest hollow corner. No other heap changes, under that slab or another, so none is lowered.
- Proved: a grain can be brushed under a slab exactly when the slab is wobbly and has one in reach.
- Only tested: that holding the broom does brush grains in, at the stated pace and whatever stands on the slab; that its reach is 260 mm; when it counts as still, and when a hold ends; and that a tipped slab settles without pumping.

**A slab tips only when its load falls outside its supports.**
- Proved: after every frame, each slab's load is where it balances with the wheels, boot and feet that are on it, to a millimeter each way.
- Proved: the boot weighs only on the place that's being pressed, or else on the last that was. Moving between presses never shifts its weight.
- Proved: a slab only tips over a line that has its load on one side, and none of its supports on that side. So it never tips under a load that three supports could share.
- Proved: every slab keeps its middle support, so a bare one never tips. Water that lifts a slab at rest doesn't tilt it.
- Only tested: that a slab does tip when its load is outside its supports. That's tried for all 511 sets of supports at 81 loads each, a millimeter to either side of the supports' outline, and in generated play.
- Only tested: that the load's side is the one that sinks, and that a slab takes a moment to fall back level.
- Only tested: where the wheels are, when a press ends, and when the boot is down; that the cart reaches its goal without a jump, and no wheel leaves the sidewalk except at the west end; and that a press on the cobbles has every wheel off the slabs within eight seconds.

**Water squirts only from joints connected to the squeezed puddle.**
- Proved: only a tipped slab starts a jet, and no tool starts water at a new place by itself. A squeeze's jets hold exactly the water that the slab lost.
- Proved: squeezing a tipped slab that has four drops or more under it makes a jet, unless its puddle has no way out.
- Proved: until a jet stops, it has an unbroken route of hollows back to that slab. A slide stops every jet, even one that hasn't come up yet. A brushed grain stops just the water whose route it blocks, and starts none.
- Proved: a jet comes up on the joint right beside the last hollow of its route, and never on a side that faces the gap.
- Proved: when the page traces a puddle, it misses no slab that the puddle runs under, and no joint beside its hollows.
- Only tested: when a step squeezes its slab, which of the puddle's joints squirt, and that the water then comes up.

**There's always exactly one gap.**
- Proved: that rule itself. A single slab slides exactly when it's next to the gap, and changes no other slab.
- Proved: a push moves the gap to the pushed slab exactly when the two are in line, no wheel is on that line or in the gap, and nobody is on that line or stepping onto it. It changes no slab off that line.
- Proved: no press pulls a slab from under a wheel, or pushes one onto a wheel.
- Only tested: that the slabs of a line keep their order, and glide into place from wherever they are.

**A slab has an arrow exactly when a press would push it.**
- Proved: wherever the cart and the people are, the page works out correctly which slabs a push would move. That's those from the pushed one up to the gap, or none if the push would be refused.
- Only tested: that the arrows are drawn on those slabs, and are bold on the ones that a press under the pointer would move.

**The wet rides with its own slab.** A patch that lies across a joint parts there, and what fell in the gap wets no slab.
- Proved: a slab that slides arrives with just the patches that it had, and no other slab's patches change.
- Only tested: which slabs a splash wets, even while they glide, and that the patches dry.

**Nobody ever stands in the gap.**
- Proved: nobody ever has their weight in the gap, or is stepping into it.
- Proved: a slab that someone stands on or is stepping onto has no wheel and nobody else on it, and no press moves it.
- Only tested: that they walk at all, and at the stated pace; which way they go round, and that they keep out of dead ends; that they give up; and that a cart that has waited for them rolls on.

**Passers-by come in turn, and step where the rules say.**
- Proved: a call is refused exactly when three people haven't yet stepped off, and then uses no turn. Otherwise it brings the next in turn.
- Proved: a slab's two footprints are on that slab, at the distances given under Walking. That people step on them is only tested.
- Proved: nobody starts toward a slab that's known to be gliding. Finding those slabs is only tested.

**Someone is soaked exactly when a jet comes up within reach, and is counted once at most.**
- Proved: as a jet comes up, it soaks just those whose foot is down on a slab and less than 450 mm away. "Soaked" goes up by those of them who weren't counted yet. Walking adds nobody to that count.
- Proved: the soaked, the dry and those still to be counted never add up to more people than were called.
- Only tested: that nothing but a jet soaks anyone; that "dry" goes up as someone steps off the far end, and not when they give up; and the three dares about passers-by.

**These rules are only tested.**
- Left alone, everyone is gone within 30 seconds and the cart arrives, which is tried after generated play.
- People keep clear of the cart's sides, and are painted behind it or in front as they stand. They ride their slab, flinch and drip.
- Every tool and count fits at 320 by 640. So does the longest caption, and no caption moves the sidewalk, which is tried at 18 sizes of window.
- A refusal or a held broom's count can be read for two seconds, unless you do something else.
- The picture comes back after the browser's graphics restart. A script tries two real restarts in Chromium, and the loss of each kind of canvas by itself.
- A dare that's done stays done until the dares are started again.
- The sidewalk and everything on it wait while the tab is hidden, and leaving the window ends a press and lifts the boot.
- A bird that's under the cart is drawn beneath it, so the cart may hide some or all of it.
- The notice with Undo covers no slab and no button, which is tried at 60 sizes of window.

**Where the proofs stop.** They don't show that the page never panics or hangs. These are checked as it runs, where the prover doesn't settle them: that no number overflows, that a heap has 0 to 24 grains, that the grains stay on the sidewalk, that the cart has room to turn, and that the crew lays one gap and a support under each slab's middle.

Water isn't counted as sand is: it soaks back in from the wet ground, which is only tested. The sounds are played during the page tests, but nothing checks what they sound like.

## The code

It's all in site/src. proofs/found holds the results of the prover's longer searches, and saved/ the layout of the dares that the browser keeps.

- rules/ has the sand, the balance and the puddles, in whole grains and millimeters, with their claims. It also has the routes that people walk, which are only tested.
- play/ sets them in motion. It's plain values too, and knows nothing of the page. The claims below `Street` and `Crowd` hold at all times. hold.stet times a broom that's held still. wayfinding.stet proposes each person's next step, and crowd.stet decides whether it's safe.
- picture/ paints it. There are no image or sound files.
- game.stet has the page's state, stage.stet the canvas and its input, and app.stet puts the views together.

The page uses Stet's look, icons, dialog, toasts, tooltips and shortcuts. It leaves out extra/zoomable and extra/gestures, since the whole sidewalk always fits on the screen, and a press has to act at once, without waiting to see whether it's a tap or a pan.
