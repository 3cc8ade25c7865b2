# Reviews

Each says what was found at its commit. Bugs 1 to 3 have since been fixed, and so have the second finger, the trial that ranked where a tooth was drawn, and the notice that covered the patterns.

## 2027-01-09, at 5466120, after dabs were added

### What was tried

- The served page in Chromium, by mouse, keys and emulated touch: holding D, Enter and Space, pressing a dimmed Dab with a second finger, a dab just before a trial, two windows at once, and a reload. Also 300 random steps, and the tests of the ticket's eight cases, which pass.
- Thirty shapes of touch screen, for controls that overlap. Dab stayed clear of the bike all lap in 21 phone shapes, in Close-up too.
- Over four hours of the ride's time with dabs: on random and extreme teeth, with no throttle, with the tooth changing every few steps, and with Restarts. She stayed upright, and the grains added up.
- Fourteen trials of odd and random teeth, over all nine throttles. Each saved the same report with and without the worker.

Nothing was tried on a real phone or a real GPU. No bug was found in the ride, the dabs' count, the rack or the boards.

### Bugs

**1. On a short phone on its side, the rack covers Restart and Close-up for good.**
- Input: on a touch screen of 568 by 320, 740 by 280, 780 by 304 or 802 by 293, tap Restart on a first visit. Then tap the middle of Restart again, and of Close-up.
- Right answer: the second run ends, and the camera closes in. README.md offers both, and 568 by 320 is one of the windows that the page is tested in.
- What it did: nothing, since the first record lies on both buttons and takes the tap. Restart can't call off a trial either. With two records, at most 4% of Restart can be touched, and at 568 by 320 none of it. A reload doesn't help, since the rack is saved. At 667 by 331 both work, but a third of each is covered.

**2. On a short upright phone, the count of grains covers part of the workbench.**
- Input: on a touch screen of 360 by 520 or 320 by 454, which is a small phone less its browser's bars, tap the middle of Scoop.
- Right answer: Scoop is fitted, and the whole tooth can be seen and carved, as at 360 by 521.
- What it did: Block stays fitted. The count lies over Scoop and the right of the carving, which at 320 by 454 is half of it. The throttle's hint also runs off the screen, by about 200 pixels. At 320 by 568 only the hint is wrong, and loses its last word.

### For the owner to decide

Each of these was seen. README.md owns up to the first three.

- **One stray click loses a carved tooth.** Carve one, choose Slick, and click the workbench once. Mine is now a slick with one bump, and there's no undo.
- **Two windows that end a run at the same moment keep only one record.** With Restart pressed in both on one timer, one record was lost in each of 20 tries, with no warning. It would be rare by hand.
- **A dab over a jump comes late.** At throttle 9, near the middle of the lap, it added 0 to 6 points of speed in its first half second, where the ticket asks for about 20. On the ground it adds 13 to 20, and about 15 from rest. With one tire down it can push while her foot is up to 8 grains short of the ground.
- **A second finger works only Dab.** While one finger holds the throttle, a tap on a pattern, Restart or Close-up does nothing.
- **Space dabs as it's let go,** as on any button, though D, Enter and the pointer dab as they go down. Click Dab, press Space a second later while it's dimmed, and let go 1.5 seconds after that. The record says "2 dabs", though the ticket says that an early press isn't saved for later.
- **D does nothing on a keyboard that's set to Russian,** where that key gives "в". The digits and the button still work.
- **A trial that ends replaces the report that's being read.** Begin Spike's trial, and open Scoop's report from the board. When she finishes it turns into Spike's, so Fit is now for another tooth.

## 2027-01-09, at 70a452e, where the review above didn't look

### What was tried

- The built page in headless Chromium: a key that's let go under a dialog or an open list, two mouse buttons at once, double clicks, and the bog's notice on eleven phone shapes. With the software GPU, two minutes of watching the heap, and windows from 1 by 1 to 3000 by 100.
- Storage that's blocked, that's full and then has room, and that's full with two tabs open. Also a tab of the build from before dabs, beside today's. Nothing that had been saved was lost, and the tab that couldn't save said so.
- Over nine hours of the ride's time, in three unbroken rides, to see whether the trail wears out. The soils stayed apart, the puddles refilled, and Block's laps kept their time. Also coasting to rest from points along the trail.
- Forty trials of random teeth and throttles, each skipped and then watched in Close-up. Every pair saved the same report, and the page's figures came to 108,348 whenever they were read.

Nothing was tried on a real phone, on a real GPU, or in a browser with a window. The code hasn't changed, so the two bugs above still stand.

### Bug

**3. The throttle sticks if its key is let go while a throttle list is open, and her laps then push yours off the rack.**
- Input: have four runs of yours on the rack. Hold key 9, and click the list beside Trial. Let go of 9 while the list is open, choose a throttle, and leave the page for 90 seconds.
- Right answer: she coasts, and rides on by herself after six seconds. Her laps say "Rode alone", and your four records stay, since README.md says that a run is yours only if you held the throttle.
- What it did: the throttle stayed at 100% with nothing held. Her four laps, of 23.8, 20.9, 21.0 and 20.3 seconds, were saved as yours, and all four of your own records were gone, with no warning.
- The board's list does the same, and so does closing a list with Escape. Restart doesn't free the throttle, and nor does another digit or the pointer. Pressing the same key again does.

### For the owner to decide

Each of these was seen.

- **A trial can rank luck.** At throttle 4, Block laps in 42.4 seconds. Carved one sector to the left, which is the same tread on a wheel that's turned a little, it bogs at 69%. Of its 14 positions, 8 lap and 6 bog. At throttle 5 they lap in 32.6 to 34.4 seconds, and at 7 in 24.4 to 25.3. README.md says that a trial shows whether a tooth is better, and doesn't say that gaps of this size can be chance.
- **The notice that tells you to try square edges covers the patterns** on a phone on its side. At 844 by 340, 915 by 356 and 667 by 331, choose Slick, bog down, and tap Scoop. Slick stays fitted. The notice goes after five seconds, and at 800 by 360 the tap works.
- **A rack that doesn't scroll still takes the throttle's press** in a narrower window. With one record, a press on it does nothing at 1200 by 700 or 1024 by 768, and works the throttle at 1280 by 720. README.md gives that only for a rack that scrolls.
