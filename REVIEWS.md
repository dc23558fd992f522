# Reviews

## 2027-01-09, at 58e7b92

Two small bugs, both against README.md. I saw no panic, no lost sand or saved dare, and no proved rule broken.

Each input starts on a fresh page with nothing saved, at 1280 by 800. Places are millimeters east and south of the sidewalk's northwest corner.

### Bugs

**1. A jet that soaks someone wipes out a refusal.**
- Input: with Call, press (300, 2100). Take Slide, and one second after the call press (300, 2100).
- Right answer: "Someone is in the way." for two seconds, which becomes "The shopper is soaked! Someone is in the way." as the jet comes up. README.md says that refusals "stay up for two seconds despite jets", and that "while someone is being named, a refusal is shown after their name".
- What it did: the refusal showed for 0.2 seconds. Then the caption was just "The shopper is soaked!", and the refusal never came back.
- Two other refusals went the same way. Call three times at (3900, 900), and a fourth time a second later: "The sidewalk is busy enough." lasted 0.2 seconds. Call at (3900, 900), and at once hold the broom at (3300, 2100): "Sweep some sand onto it first." lasted 0.1. A refusal that comes just after the soaking is shown as it should be.

**2. A passer-by returns to their row at a dead end, and backs out of it.**
- Input: with Slide, push (2700, 1500) and then (1500, 1500). Send the cart to (200, 2100), and wait six seconds. Call at (3900, 1500).
- Right answer: the shopper goes round the gap by the second row, and stays in it to the west end. The third row's slab at (900, 1500) has the gap to its east and the cart to its west and southwest, so it leads no further west. README.md says, "They don't return to their row where it's a dead end that they'd have to back out of."
- What it did: at 8 seconds the shopper stepped down onto that slab, at (1000, 1350), and tipped it. At 8.5 they turned round on the same spot, and at 9 they were back on the slab that they'd just left. Nothing had moved since the call, and the footprints show the same detour.
- Also: push (2700, 1500) and (2100, 1500), send the cart to (4100, 2000), wait six seconds, and call at (300, 1500). They turn round at (2800, 1350), at 7.5 seconds.

### For the owner to decide

- **The same play doesn't give the same sand.** The last closing note warned of this. At the browser's own frame rate, the brushing ticket's case 2 gave its answer in two runs of five. In the others, three or four grains were packed and the slab stayed wobbly, and in two of those 15 slabs were wobbly before the hold, not 16. Each hold was right for the sand that lay there. Should cases like this repeat by hand?
- **One unknown dare in the save loses them all.** With `{"done":["squirt","slide","fly"]}` saved, the card opens at 0 of 11, and the next dare replaces the save. The old text is kept under "dares.unread", which the page never offers back. That's as README.md says, but it would hit players if a release that added dares were rolled back. Should the known ones be kept?

### What I tried

- In Chromium, at its own frame rate: brushing by mouse and finger, a drag that ends off the canvas, changing tools in mid-press, turning a phone, blocked storage, several new sidewalks and Undo, and Undo with the help open. On a sidewalk worn down to 2,499 loose grains, sweeping, sliding and brushing still added up, at 37 frames a second or more.
- The proved rules, in 24 generated games of 250 presses each. At every step the sand added up, there was one gap, and each fountain had a route. About 8,500 brushed grains were each the nearest on their slab, and changed no other slab.
- 3,000 generated jams of people, cart and pushes. Nobody stood in the gap, shared a slab or walked through the cart, and each was over within 30 seconds. In 3,000 lone walks past a standing cart, nobody gave up while there was a way across. Both ways of parking left every row clear.
- Seven slips, planted together in a copy, left all 178 claims proved. They mistook the slab under the pointer, doubled the broom's reach, changed which slabs are wobbly, soaked people with no jet, and ignored a push, a call or a held broom. I ran tests on each of the first four, and they caught it. README.md now calls these things only tested.

## 2027-01-09, a second review, at 9e582e1

Three more bugs. I saw no panic and no lost sand. The code is the same as in the review above, so its two bugs stand.

Each input starts on a fresh page with nothing saved, at 1280 by 800, in Chromium. Places are millimeters, as above.

### Bugs

**1. After the browser restarts its graphics, the picture stays broken until a reload, which loses the sidewalk.**
- Input: use a pixel ratio of 2, and a Chromium whose canvases are on the GPU. Restart its GPU process, as a driver's reset does. I sent the DevTools command `Browser.crashGpuProcess`, with the flags `--use-gl=angle --use-angle=swiftshader --enable-unsafe-swiftshader --ignore-gpu-blocklist --enable-gpu-rasterization`. Both canvases reported `contextlost` and then `contextrestored`.
- Right answer: the same picture as before, since the browser has given the canvases back and the game is still running.
- What it did: the shops and cobbles were gone, the slabs were black with no damp corners, and Peek showed no heaps. What was left was drawn at half size in the top left corner, so presses missed. With Slide, a press on the slab drawn just west of the gap said "Only a slab that's in line with the gap can slide."
- Laying a new sidewalk mended none of it. Resizing the window brought back the street and the size, but the slabs stayed black.

**2. After a click is over, the boot goes on treading wherever the pointer goes.**
- Input: with the boot, click the middle of the firm slab at (300, 300), with the button down for 60 ms. A tenth of a second after letting go, point at (680, 1720), and press nothing.
- Right answer: "That held…", with nothing washed out, as when the pointer waits 0.2 seconds before it moves. Only a firm slab was pressed, and this is no drag. README.md says that a press "acts on the slab that you point at".
- What it did: the slab at (680, 1720) tipped, 15 grains were washed out, and "Make a joint squirt" was ticked. A page test shows the same.
- An ordinary move does it too. The same click, and then 0.4 seconds of moving straight to the Cart button, washed out 10, 24 and 28 grains in three runs, and ticked two or three dares.
- It can also lose the step. A tap at (680, 1720), with an immediate move to (900, 1500), washed out nothing and said "That held…".
- By touch, hold one finger at (300, 300) for 0.1 seconds, and put a second at (680, 1720) just before the first lifts. When the second slipped by a pixel, the first one's step went there and washed out 15 grains.

**3. A jet that soaks someone hides the count of a held broom's grains.**
- Input: tap the boot at (680, 1720), and wait three seconds. Call at (300, 2100), and at once hold the broom at (1240, 170).
- Right answer: the caption counts to "You packed 4 grains under it. It needs 9 more to sit firm.", and that stays for two seconds. README.md says of that caption and the broom's two refusals that "all three stay up for two seconds despite jets".
- What it did: "You packed 1 grain…" showed for 0.02 seconds, and then just "The shopper is soaked!" for two. The last count then showed for 0.7 seconds, until another jet replaced it.
- This is near the first bug of the review above, but the count isn't a refusal, and it's also hidden when the soaking comes first. To see that, begin the hold 0.4 seconds after the call.

### For the owner to decide

- **Undo runs out in a hidden tab.** Stamp, lay a new sidewalk, and a second later spend 13 seconds in another tab. Undo has gone, and the played sidewalk with it. README.md says both that it lasts ten seconds and that "everything waits while the tab is hidden". Should Undo wait too?
- **"The cart is in the way." can't be read while the cart pumps.** Send the cart to (4000, 2100), and 1.7 seconds later push (300, 2100). The refusal showed for 0.07 seconds before a jet's caption replaced it. README.md protects four other refusals from jets, and not this one. Should it?
- **The folded card of dares can cover slabs.** At 390 by 800 with the browser's text at 24 pixels, it hides most of one slab and part of the next. At 568 by 320, it takes presses along the north edge of three. And where its words wrap, as at 320 by 640, its arrow is squeezed into what looks like a tick, beside a dare that isn't done. Do those sizes matter?

### What I tried

- The built site from `stet release`, which passed in a copy, as did `stet test --js`.
- Storage that's full, with a good save and with nonsense, and then freed. Starting the dares again in a second tab, the Back button, Mute, two mouse buttons, two fingers, and the longest captions and four-figure counts at eight sizes of window.
- Five minutes of random presses, drags, keys and resizes in Chromium. The sand always added up, nothing was logged, the heap stayed under 7 MB, and ten of the eleven dares were ticked.
- 32,000 generated games of one to three passers-by, and some 15,000 jams with the cart at either end, on a native build of rules/ and play/. Nobody walked through the cart or anyone else, each game was over within 30 seconds, and every lone walk followed its footprints. Nobody gave up with the cart parked, or in a queue that had a way across. In 410 of 8,000 games of mixed calls past a standing cart, someone who could have crossed alone gave up. Those that I looked at were held up by other people where the way is one slab wide, which the rules allow.
