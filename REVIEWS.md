# Reviews

## 2027-01-09, at 58e7b92

Two small bugs, both against README.md. I saw no panic, no lost sand or saved dare, and no proved rule broken.

Each input starts on a fresh page with nothing saved, at 1280 by 800. Places are millimeters east and south of the sidewalk's northwest corner.

### Bugs

**1. A jet that soaks someone wipes out a refusal.**
- Input: with Call, press (300, 2100). Take Slide, and one second after the call press (300, 2100).
- Right answer: "Someone is in the way." for two seconds, which becomes "The shopper is soaked! Someone is in the way." as the jet comes up. README.md says that refusals "stay up for two seconds despite jets", and that "while someone is being named, a refusal is shown after their name".
- What it did: the refusal showed for 0.2 seconds. Then the caption was just "The shopper is soaked!", and the refusal never came back.
- Two other refusals went the same way. Call three times at (3900, 900), and a fourth time a second later: "The sidewalk is busy enough." lasted 0.2 seconds. Call at (3900, 900), and at once hold the broom at (3300, 2100): "Sweep some sand onto it first." lasted 0.1. A refusal that comes just after the soaking is shown as it should be.

**2. A passer-by returns to their row at a dead end, and backs out of it.**
- Input: with Slide, push (2700, 1500) and then (1500, 1500). Send the cart to (200, 2100), and wait six seconds. Call at (3900, 1500).
- Right answer: the shopper goes round the gap by the second row, and stays in it to the west end. The third row's slab at (900, 1500) has the gap to its east and the cart to its west and southwest, so it leads no further west. README.md says, "They don't return to their row where it's a dead end that they'd have to back out of."
- What it did: at 8 seconds the shopper stepped down onto that slab, at (1000, 1350), and tipped it. At 8.5 they turned round on the same spot, and at 9 they were back on the slab that they'd just left. Nothing had moved since the call, and the footprints show the same detour.
- Also: push (2700, 1500) and (2100, 1500), send the cart to (4100, 2000), wait six seconds, and call at (300, 1500). They turn round at (2800, 1350), at 7.5 seconds.

### For the owner to decide

- **The same play doesn't give the same sand.** The last closing note warned of this. At the browser's own frame rate, the brushing ticket's case 2 gave its answer in two runs of five. In the others, three or four grains were packed and the slab stayed wobbly, and in two of those 15 slabs were wobbly before the hold, not 16. Each hold was right for the sand that lay there. Should cases like this repeat by hand?
- **One unknown dare in the save loses them all.** With `{"done":["squirt","slide","fly"]}` saved, the card opens at 0 of 11, and the next dare replaces the save. The old text is kept under "dares.unread", which the page never offers back. That's as README.md says, but it would hit players if a release that added dares were rolled back. Should the known ones be kept?

### What I tried

- In Chromium, at its own frame rate: brushing by mouse and finger, a drag that ends off the canvas, changing tools in mid-press, turning a phone, blocked storage, several new sidewalks and Undo, and Undo with the help open. On a sidewalk worn down to 2,499 loose grains, sweeping, sliding and brushing still added up, at 37 frames a second or more.
- The proved rules, in 24 generated games of 250 presses each. At every step the sand added up, there was one gap, and each fountain had a route. About 8,500 brushed grains were each the nearest on their slab, and changed no other slab.
- 3,000 generated jams of people, cart and pushes. Nobody stood in the gap, shared a slab or walked through the cart, and each was over within 30 seconds. In 3,000 lone walks past a standing cart, nobody gave up while there was a way across. Both ways of parking left every row clear.
- Seven slips, planted together in a copy, left all 178 claims proved. They mistook the slab under the pointer, doubled the broom's reach, changed which slabs are wobbly, soaked people with no jet, and ignored a push, a call or a held broom. I ran tests on each of the first four, and they caught it. README.md now calls these things only tested.
