# Reviews

## 2027-01-09, at 7de5df5, after calls were added
Read the rules, their claims and the page. Ran six savannas for 45 minutes each under a random
viewer who calls, reads, plants, steers and resizes: none panicked or stalled, and no side was held
twice. In Chromium, tried calls by key, mouse and finger in eight sizes of window, twice over, as a
tree dies and while the GPU is lost, and looked at the ghosts by day and at dusk. Nothing was wrong
with who goes where, or with a diary's counts. Times below are from the page's opening.

### Bugs
1. **The Call buttons move under the viewer's finger, so the wrong giraffe is called.**
   - In a window of 390 by 664 or 320 by 568, press R, and scroll the card to its end. Tap *Call
     Pip*, and a second later tap the same spot.
     - Right: "Pip is already on his way", and nobody else is called, as at 390 by 844.
     - Seen: the first tap drops the rows by 15 to 20 pixels. The second calls Nia, and both rows read
       *Coming*. A mouse does the same. No control takes a call back.
   - In a window of 568 by 320, press R, and point at the middle of *Call Zuri* when the card says
     "2 minutes 9 seconds old". Click half a second later.
     - Right: the call is Zuri's, since the viewer has moved nothing.
     - Seen: the rows have dropped by 16 pixels, and the story says "There's no room for Mosi at this
       tree". They jump back at 3 minutes, and down again at 3 minutes 10 seconds.
2. **A call can lapse without a word.** README.md says that "the call lapses and the story says so".
   - At 15 minutes 53 seconds, call Mosi and then Zuri, who are both eating, to the tree at (−9, 39).
     The story promises each of them, and the tree dies two seconds later.
     - Right: the story says that neither is coming.
     - Seen: it says only "Zuri isn't coming after all". It never takes back Mosi's promise.
   - At 14 minutes 38 seconds, call Nia, who is eating, to the tree at (27, 29). Press G at once, to
     follow Mosi. The tree dies two seconds later.
     - Right: "Nia isn't coming after all", as it says without the G.
     - Seen: the story stays at Mosi's introduction for the next 20 seconds. Her row has gone with
       the diary, so nothing shows that the call has ended.

### For the owner to decide
Each of these follows README.md, but may not be what you want.
- **Calling a giraffe back makes it forget what's too poor.** From 15 seconds on, call Mosi to the
  tree at (27, 29) once a second. After five visits he remembers no other tree, so his average
  elsewhere falls from about 150 to 0. On the sixth he stays for 53 mouthfuls, some worth just 10,
  until that side is bare. The brief has him leave below what he has "lately averaged elsewhere".
  Should meals at this tree push the others out of his memory?
- **Two giraffes can stand at one side for a moment.** At 4 minutes 38.5 seconds, call Zuri to the
  tree at (−16, 27). She starts browsing its east side while Pip is still pausing there, and they
  stand together for 0.7 seconds. The ticket says that no two share a side, and the proof doesn't
  count one that's pausing. In 20 minutes without calls it never happened.
- **A called giraffe can be slow to start.** It finishes its meal first, which took up to 54 seconds
  under the random viewer. Its row reads *Coming* all the while.
