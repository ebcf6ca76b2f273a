# Reviews

## 2027-01-09, at 7de5df5, after calls were added
Read the rules, their claims and the page. Ran six savannas for 45 minutes each under a random
viewer who calls, reads, plants, steers and resizes: none panicked or stalled, and no side was held
twice. In Chromium, tried calls by key, mouse and finger in eight sizes of window, twice over, as a
tree dies and while the GPU is lost, and looked at the ghosts by day and at dusk. Nothing was wrong
with who goes where, or with a diary's counts. Times below are from the page's opening.

### Bugs
1. **The Call buttons move under the viewer's finger, so the wrong giraffe is called.**
   - In a window of 390 by 664 or 320 by 568, press R, and scroll the card to its end. Tap *Call
     Pip*, and a second later tap the same spot.
     - Right: "Pip is already on his way", and nobody else is called, as at 390 by 844.
     - Seen: the first tap drops the rows by 15 to 20 pixels. The second calls Nia, and both rows read
       *Coming*. A mouse does the same. No control takes a call back.
   - In a window of 568 by 320, press R, and point at the middle of *Call Zuri* when the card says
     "2 minutes 9 seconds old". Click half a second later.
     - Right: the call is Zuri's, since the viewer has moved nothing.
     - Seen: the rows have dropped by 16 pixels, and the story says "There's no room for Mosi at this
       tree". They jump back at 3 minutes, and down again at 3 minutes 10 seconds.
2. **A call can lapse without a word.** README.md says that "the call lapses and the story says so".
   - At 15 minutes 53 seconds, call Mosi and then Zuri, who are both eating, to the tree at (−9, 39).
     The story promises each of them, and the tree dies two seconds later.
     - Right: the story says that neither is coming.
     - Seen: it says only "Zuri isn't coming after all". It never takes back Mosi's promise.
   - At 14 minutes 38 seconds, call Nia, who is eating, to the tree at (27, 29). Press G at once, to
     follow Mosi. The tree dies two seconds later.
     - Right: "Nia isn't coming after all", as it says without the G.
     - Seen: the story stays at Mosi's introduction for the next 20 seconds. Her row has gone with
       the diary, so nothing shows that the call has ended.

### For the owner to decide
Each of these follows README.md, but may not be what you want.
- **Calling a giraffe back makes it forget what's too poor.** From 15 seconds on, call Mosi to the
  tree at (27, 29) once a second. After five visits he remembers no other tree, so his average
  elsewhere falls from about 150 to 0. On the sixth he stays for 53 mouthfuls, some worth just 10,
  until that side is bare. The brief has him leave below what he has "lately averaged elsewhere".
  Should meals at this tree push the others out of his memory?
- **Two giraffes can stand at one side for a moment.** At 4 minutes 38.5 seconds, call Zuri to the
  tree at (−16, 27). She starts browsing its east side while Pip is still pausing there, and they
  stand together for 0.7 seconds. The ticket says that no two share a side, and the proof doesn't
  count one that's pausing. In 20 minutes without calls it never happened.
- **A called giraffe can be slow to start.** It finishes its meal first, which took up to 54 seconds
  under the random viewer. Its row reads *Coming* all the while.

## 2027-01-09, at e6c79e0, of all but the calls
Looked at what the last review didn't: taps, holds, drags, the keys' aim, the camera, the layout and
long runs. Drove the built page in Chromium, on its software GPU, by key, mouse and simulated finger.
No card or control overlapped another in 138 sizes of window, and the page lived through windows from
1 by 1 to 3000 by 200. Over an hour of the page's savanna, with planting, tickling and a turning
wind, each giraffe's leaves matched the diaries at four checks, and the script's memory didn't grow.
The rules ran for 12 hours alone, with no panic or stall. Nothing was wrong with a rule of the
savanna. Each case below starts from a fresh page, of 1280 by 720 unless it says otherwise.

### Bugs
1. **A tap on a striding giraffe's far legs plants a grove,** which can't be undone.
   - At 3 seconds, click Mosi's forward leg, at pixel (827, 440) or (825, 459).
     - Right: Mosi is followed, as he is for his other foreleg, at (843, 455). The instructions say to
       tap "a giraffe to follow it", and the grass to plant.
     - Seen: "A grove springs up, sweet and unsuspecting", and nobody is followed. In mid-stride,
       about a tenth of what's drawn of him takes no tap.
2. **T and R can miss the tree that's in the middle of a steered view.** The instructions say that "T
   tickles the tree in the middle", and README.md says the same of R.
   - Press + four times, Shift and → twice, and Shift and ↓ four times. The middle of the window is
     now on the green top of the tree at (2.5, 1.5). Press T, or R.
     - Right: that tree is tickled or read. A hold on the middle pixel reads it.
     - Seen: both take the plum tree behind it, at (6.5, 13.5), no part of which is in the middle. T
       took another tree in 20 of 112 views that had a tree in the middle.
   - Press + eight times, Shift and → once, and P. A seedling comes up in the very middle. Three
     seconds later it looks full grown. Press T.
     - Right: the seedling is tickled, since README.md says that it can be alarmed.
     - Seen: "The tree giggles", but it's the tree at (−4.5, 20), by the window's left edge.
3. **On an upright phone, a followed giraffe walks out of the window while time hurries.**
   - At 390 by 844, tap *Follow a giraffe* six times, for Pip, and then *Hurry time along*. Watch for
     16 seconds by the clock.
     - Right: Pip stays in sight, as he does at the usual pace, or in a wide window.
     - Seen: only his tail and hind legs show, at the right edge, and another giraffe stands under his
       card. Whichever of the six is followed, its head is outside the window for 17% to 22% of the
       first two minutes. It's the same at 390 by 664.

### For the owner to decide
Each of these looks deliberate, but may not be what you want.
- **A tap on the story's paper goes through it.** Click the opening line at (620, 687), or tap it on a
  phone, and trees are planted behind it. It looks just like the instructions, which stop a tap.
- **P can plant out of sight, and doesn't say so.** At 390 by 844, press + eight times and P four
  times. The second and fourth groves come up wholly outside the view, the fourth some 30 meters
  away, and the story says only "A grove springs up". Should it say that there's no room here?
- **Looking closer at a followed giraffe loses it.** Press G, and three seconds later +. The camera
  stops following, and at 20 seconds Mosi's card lies over a picture with no giraffe in it.
- **A giraffe that's hidden behind a tree takes that tree's tap or hold.** At 37 seconds, hold the
  lowest bough of the tree at (−9.5, 7.5), at pixel (457, 487). No diary opens, and Jabu is followed,
  though little but his feet could be seen.
- **A screen reader isn't told when the story changes,** since it's no live region. The story is the
  only answer to a refused call, or to a grove that can't be planted. This was seen in the markup,
  and not tried with a screen reader.
