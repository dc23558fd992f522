# The Loose Paving Stones

The paving crew ran one slab short, and now the whole sidewalk is a little loose. Step on a damp corner, and the slab tips, its neighbors heave, and water squirts from a joint some way off. The jets carry sand out with them, so the wobbles spread.

It's a web page that draws on a 2D canvas, written in Stet. Stet's pages are experimental, and this one has only been tried in Chromium.

    stet run --watch    # serves it, and prints the address
    stet test           # needs Node 22.15 or later, and Chromium
    stet prove
    stet release        # writes the site to site/dist

## How to play

| Key | | |
|-|-|-|
| 1 | Boot | Press anywhere. Drag to rock a slab from side to side. |
| 2 | Cart | Press where it should go, or drag to lead it. Each wheel is a load. |
| 3 | Slide | Press a slab that's in line with the gap. It takes its sand along, which reroutes the puddles. |
| 4 | Broom | Sweep sand into the gap. The next slab to slide there is packed with it, and may sit firm again. |
| P | Peek under | Shows the heaps, the puddles, and where a load falls among its supports. |
| M | Mute | Turns the sound off or on. |

With the focus on the sidewalk, the arrow keys move and Space presses. The note on the wall has eight dares, one of which concerns the pigeon. Nothing is saved, so a reload starts afresh.

## The rules

A slab lies on nine heaps of sand. One of 12 grains or more is a *support*, and a lower one is a *hollow*. A slab's hollows are one pool, and pools join into a *puddle* wherever two hollows face each other across a joint. A slab's *load* is where its own weight and all that stands on it come down together, to the millimeter. The birds and the broom weigh nothing. Water lifts the slabs that it's forced under, and doesn't tip them.

**Sand is counted in whole grains, each under a slab or on the surface.**
- Proved: those two counts always add up to what the crew put down, through any squeezing, washing out, sweeping and sliding. The floor of the gap counts as surface.
- Only tested: that jets do wash grains out, that the wobbles spread, that sand in the gap firms up a slab, and that the page shows the right counts and grains.

**A slab tips only when its load falls outside its supports.**
- Proved: a slab is only told to tip over a line that has its load on one side and none of its supports, and so never under a load that three supports could share.
- Only tested: that it does tip otherwise, for each of the 511 sets of supports at 81 loads. So are working out the load from the boot and the wheels, and the motion that's drawn, in which a slab takes a moment to fall back level.

**Water squirts only from joints connected to the squeezed puddle.**
- Proved: a squeeze makes jets only if its slab tips. Each jet is beside a hollow that has an unbroken route of hollows back to that slab, and the jets hold exactly the water that the slab lost.
- Only tested: that the whole puddle is found, by comparing it with a plain flood; that a jet is drawn at its joint; and that it's still connected when it comes up a moment later. Sliding a slab cancels any water that's on its way.

**There's always exactly one gap.**
- Proved: that, and that a single slide succeeds exactly when the slab is next to the gap, and changes no other slab.
- Only tested: pushing a whole line of slabs, and that the cart blocks it.

Water isn't counted as sand is: it soaks back in from the wet ground. The sounds are played during the page tests, but nothing checks what they sound like.

## The code

It's all in site/src.

- rules/ has the sand, the balance and the puddles, in whole grains and millimeters, with their claims.
- play/ sets them in motion. It's plain values too, and knows nothing of the page.
- picture/ paints it. There are no image or sound files.
- game.stet has the page's state, stage.stet the canvas and its input, and app.stet puts the views together.

The page uses Stet's look, icons, dialog, toasts, tooltips and shortcuts. It leaves out extra/zoomable and extra/gestures, since the whole sidewalk always fits on the screen, and a press has to act at once, without waiting to see whether it's a tap or a pan.
