# Reviews

## 2027-01-09, at 5a08aa9

One bug was found.

### What was tried

- **The page,** in test tabs and in a real Chromium: the mop by button and key, with the focus in each kind of control; Undo, Mop, Remove, How to play and another tab's edit in the middle of a drag; letting go over a panel; Start again twice, and getting the design back; saved text that was empty, cut short or had overlapping pieces; floods, and twelve jets at once. The slowest rehearsals tried took about two seconds. The picture wasn't looked at.
- **The rules,** on about 10,000 generated designs in the real commissions. About 4,500 earned a seal. Each of those was mopped, and its guests came back after every other delegation. None lost its seal or stayed wet, and no outlook was blank. Nor did 868 more lose a seal on a return, though their puddle stopped just short of a rug.

### Bug: with twelve jets landing in the hub, the pump can't lower it, and the visit never settles

**Input.** In Open house, remove the basins, and have twelve nozzles at 0°, 30°, 60° and so on. Lean each 40° against the spin, at 13.0 m/s, so that they all land in the hub. Turn off "Receive them in turn". Trappist gives its seal. Now set "Pump to the hub" from 50% to 40%.

To load that design, run this in the page's console and reload:

    localStorage.portfolio = JSON.stringify({ designs: { "Open house": { nozzles: [...Array(12).keys()].map(k => ({ tile: 10 * k, lean: -40, speed: 130 })) } } })

**Right answer.** The hub falls to about 960 drops, the wheel slows a little, and Trappist gives its seal again. Open house allows twelve nozzles, and How to play says that "the hub can take any number" of jets. That's what happens with eleven of these jets, and with all twelve after a reload.

**What it did.** The slider says "40% full", but the hub stays at 1,212 drops. The page says "Umbrellas up, until the spin and the water settle." and Trappist's row says "Should seal". Over three minutes of the station's time later, no figure had changed and there was no seal. Mopping doesn't help, and nothing tells the player what's wrong.

It also happens without touching the pump. Lean the twelve 34° against the spin, invite Mars, wait ten seconds, and invite Trappist. The hub stays at 1,284 drops for a setting of 1,200, and the umbrellas stay up.

### For the owner to decide

1. **Should other messages be held, as the wet warning is?** Two can change too fast to read, in the line that a screen reader announces.
   - In Wide of the mark, put the basin at 27° and the speed at 11.5 m/s. The message swaps between "Dry feet, and a lit lantern." and "…no water reaches their lantern." 13 times in ten seconds.
   - In the next case it swaps between "Umbrellas up…" and "The rim tank is empty…" 46 times in ten seconds.
2. **Should a design with almost no water to spare say "Should seal"?** README.md allows for a real visit that differs, and for sputtering. In Open house, set the hub to 66%, and put basins on tiles 45, 28, 67, 100, 87 and 107, where a tile is 3°. As saved (tile, lean, speed), the nozzles are (52, -39, 132), (34, -33, 61), (91, -61, 63), (110, -36, 40), (9, -62, 56), (25, -46, 62), (66, -61, 60), (70, -40, 49) and (45, -46, 104). Mars's row says "Should seal", but Mars's real visit was still sputtering after three minutes and a mop, with no seal. Such designs are rare: a search aimed at them found three.
3. **Is "Mopping can't earn a seal" meant to cover old water?** Where the last visit left a puddle resting a tile wider, and on a rug, one mop lets it settle short of the rug, and the guests give a seal that they'd been refusing. That seems to be what a mop is for. It was seen only in the made-up commission of `back_on_a_wetter_floor`, in station.tests.
4. **Should M work while the list of commissions has the focus?** It does nothing there, which is where the focus is just after choosing a commission. It works from a slider, the switch or a button.

## 2027-01-09, at 18eb711

Three more bugs were found. The code hasn't changed since the review above, so its bug stands.

### What was tried

- **Touch,** in a real Chromium with emulated fingers, on screens from 320 to 844 pixels wide: dragging pieces, pinching, and scrolling the panels. No real phone was used.
- **The picture,** on a software GPU: all three viewpoints, a phone, the guides, bands and crosses, and other guests or another commission during a pause.
- **The mouse and the keys:** letting go of the Place slider where there's no room, keys behind How to play, keys after the focused button is greyed out, and the extremes of zoom. A tab that was frozen, or left and reached again by Back, took up another tab's edits and lost none.
- **The plumbing,** at all five spins: 1,513 designs with eight or eleven jets in the hub, and 521 with three long jets aimed at one basin. The hub never stuck, and no basin stayed full.

### Bug 1: on a phone, dragging the first puzzle's basin moves the nozzle instead

**Input.** On a touch screen of 390 by 844, open Wide of the mark as it's handed over. Put a finger on the white dot in the middle of the basin, at (279, 339), and drag it to where the water lands, at (119, 343).

**Right answer.** The basin goes to 27°, as it does with a mouse in a larger window. The brief says "Drag the basin to where the water really lands", the basin is already selected, and the finger is on its dot.

**What it did.** It selected Nozzle 1, moved that to 27°, and saved the change. The basin stayed at 330°. A finger along the bowl gets the nozzle everywhere but in the last 8 pixels or so at each end, of about 58. Those ends do work, and so does the Place slider. The dot also gave the nozzle on every other touch screen tried, including a tablet's 820 by 1180, and with a mouse in a window of 1280 by 560.

A slow nozzle has a like trouble. In Two homes on that phone, set the speed to 3.5 m/s or less, and drag the selected nozzle by its joint from 330° to 0°. It stays at 330°, and is re-aimed to 70° with the spin at 14.0 m/s.

### Bug 2: a pinch that starts near a piece changes the design and loses its seals

**Input.** On the same phone, wait in Open house for "Seals: 1 of 5." Put one finger on the bottom basin, at (195, 355), and then a second at (235, 315), before either has moved. Spread them to (155, 355) and (275, 275).

**Right answer.** The picture zooms in, and the design and its seal stay. How to play says "Scroll or pinch to zoom". That's what the same pinch does if the other finger lands first.

**What it did.** It didn't zoom. Basin 1 moved from 0° to 15°, the change was saved, and the page said "Seals: 0 of 5." Undo doesn't bring the seal back. Open house has fifteen pieces round its floor, so this is easy to do by accident.

### Bug 3: in a pause, a seal's fireworks move to guests who have given no seal

**Input.** In Open house, pause about half a second after Trappist gives its seal. Then invite Luna, or choose Dry season.

**Right answer.** No fireworks at the new guests' lantern, since they've had no run.

**What it did.** The burst moved to Luna's lantern, in Luna's color. In Dry season it hung on Trappist's dark lantern, beside "A guest is getting wet!" and "Seals: 0 of 2." It was still there three seconds later. Only the picture is wrong.

### For the owner to decide

1. **Should a swipe that starts on a slider only scroll the page?** On the phone, an upward swipe from the track of "Pump to the hub" scrolled the page, and also set the pump from 50% to 87%. One from Lean's track took it from 52° against the spin to 44° with it. That may be Chromium's way with any slider, but here it changes the design.
2. **Should a screen reader say who has given a seal?** A sealed delegation is read as just "Invite Earth", while one that hasn't come yet adds "Should seal". Only the number of seals is in words.
3. **Should the guides show that a jet splits?** In State banquet as it's handed over, Luna's dotted line and its ring end on the hub. But some of that jet misses the hub, and Luna's band shows a puddle near 140°, with no line leading to it.
