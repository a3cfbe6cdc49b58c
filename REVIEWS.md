# Reviews

## 2027-01-09, at 5a08aa9

One bug was found.

### What was tried

- **The page,** in test tabs and in a real Chromium: the mop by button and key, with the focus in each kind of control; Undo, Mop, Remove, How to play and another tab's edit in the middle of a drag; letting go over a panel; Start again twice, and getting the design back; saved text that was empty, cut short or had overlapping pieces; floods, and twelve jets at once. The slowest rehearsals tried took about two seconds. The picture wasn't looked at.
- **The rules,** on about 10,000 generated designs in the real commissions. About 4,500 earned a seal. Each of those was mopped, and its guests came back after every other delegation. None lost its seal or stayed wet, and no outlook was blank. Nor did 868 more lose a seal on a return, though their puddle stopped just short of a rug.

### Bug: with twelve jets landing in the hub, the pump can't lower it, and the visit never settles

**Input.** In Open house, remove the basins, and have twelve nozzles at 0°, 30°, 60° and so on. Lean each 40° against the spin, at 13.0 m/s, so that they all land in the hub. Turn off "Receive them in turn". Trappist gives its seal. Now set "Pump to the hub" from 50% to 40%.

To load that design, run this in the page's console and reload:

    localStorage.portfolio = JSON.stringify({ designs: { "Open house": { nozzles: [...Array(12).keys()].map(k => ({ tile: 10 * k, lean: -40, speed: 130 })) } } })

**Right answer.** The hub falls to about 960 drops, the wheel slows a little, and Trappist gives its seal again. Open house allows twelve nozzles, and How to play says that "the hub can take any number" of jets. That's what happens with eleven of these jets, and with all twelve after a reload.

**What it did.** The slider says "40% full", but the hub stays at 1,212 drops. The page says "Umbrellas up, until the spin and the water settle." and Trappist's row says "Should seal". Over three minutes of the station's time later, no figure had changed and there was no seal. Mopping doesn't help, and nothing tells the player what's wrong.

It also happens without touching the pump. Lean the twelve 34° against the spin, invite Mars, wait ten seconds, and invite Trappist. The hub stays at 1,284 drops for a setting of 1,200, and the umbrellas stay up.

### For the owner to decide

1. **Should other messages be held, as the wet warning is?** Two can change too fast to read, in the line that a screen reader announces.
   - In Wide of the mark, put the basin at 27° and the speed at 11.5 m/s. The message swaps between "Dry feet, and a lit lantern." and "…no water reaches their lantern." 13 times in ten seconds.
   - In the next case it swaps between "Umbrellas up…" and "The rim tank is empty…" 46 times in ten seconds.
2. **Should a design with almost no water to spare say "Should seal"?** README.md allows for a real visit that differs, and for sputtering. In Open house, set the hub to 66%, and put basins on tiles 45, 28, 67, 100, 87 and 107, where a tile is 3°. As saved (tile, lean, speed), the nozzles are (52, -39, 132), (34, -33, 61), (91, -61, 63), (110, -36, 40), (9, -62, 56), (25, -46, 62), (66, -61, 60), (70, -40, 49) and (45, -46, 104). Mars's row says "Should seal", but Mars's real visit was still sputtering after three minutes and a mop, with no seal. Such designs are rare: a search aimed at them found three.
3. **Is "Mopping can't earn a seal" meant to cover old water?** Where the last visit left a puddle resting a tile wider, and on a rug, one mop lets it settle short of the rug, and the guests give a seal that they'd been refusing. That seems to be what a mop is for. It was seen only in the made-up commission of `back_on_a_wetter_floor`, in station.tests.
4. **Should M work while the list of commissions has the focus?** It does nothing there, which is where the focus is just after choosing a commission. It works from a slider, the switch or a button.
