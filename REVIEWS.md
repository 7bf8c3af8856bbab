# Reviews

## 2027-01-09, at 2f606f0

I read the code, and played the page in Chromium with a GPU: `G` in dialogs and with the GPU lost, a
double click on the cab's button, a drag let go over the panel, odd evening numbers, the card at 960
by 600 and on a phone, and 150 random steps. Without the page, I ran 892 cabs in a row over twelve
evenings, cabs past screens in many places, and six ten-minute evenings with a meddling host. In those
six I checked the proved rules on circles, snacks, names, favors and newcomers at each beat, and none
broke.

Each bug below was seen in the page. Times are from the opening. Places are in meters from the middle
of the room, with x to the right and y down, and a guest's id is in brackets.

### Bugs, worst first

1. **A guest sticks at the end of a lone screen, and gives up on their cab.**
   - Input: in evening 3, at once drag the middle screen by its middle to (0, 14). At 10 seconds, call
     a cab for Count Quill (194).
   - Right: he walks around the screen and goes home. It stands alone, over 4 meters from any wall,
     and the door is open. Only a guest who *can't* reach the door is meant to give up.
   - Seen: he reaches the screen's end in 4 seconds, and stands at (3.3, 11.8) for the other 26, beside
     a circle. Then he "couldn't reach the door", and no newcomer comes. Tried one at a time, 12 of the
     29 guests who had that screen in their way gave up.
   - It can happen with nothing moved, though seldom (1 of 596 calls with a screen in the way). Leave
     evening 2 alone, and at 90 seconds call a cab for Miss Vane (59). She stands at (-23.2, -10.4)
     for some 20 seconds, and gives up at 120.

2. **A guest who wants a snack refuses a tray that's set beside them, and is then offended.**
   - Input: in evening 75, Colonel Zhao (358) asks for a snack at 10 seconds. At 11, drag the screen at
     (17, -8) by its middle into the bottom left corner. At 14, set a tray in that corner, behind it. At
     45, with 25 seconds left, set another tray 1.4 meters from him, on his side of the screen.
   - Right: he takes a snack, and the favor is granted. The bar still says that he "wants a snack",
     and the help says to "set a tray down beside the asker". README.md lets a guest lose their appetite
     over a tray that they can't reach, but here that leaves an open favor that nothing can grant.
   - Seen: he stays within 2 meters of the tray and takes nothing, while others do. At 70 the notice is
     "Missed: Colonel Zhao never got a snack."

3. **A newcomer loses their halo as soon as another arrives.**
   - Input: leave evening 3 alone, and at 76 seconds call a cab for Admiral Vane (369).
   - Right: Mr. Blythe, who arrives at 83, keeps his halo for the usual 25 seconds. The help says "A halo
     marks a newcomer. Once they're in a circle, tap a glass beside them", and the ticket's case 5 has
     a cab and a farewell bring two newcomers close together.
   - Seen: a farewell's newcomer arrives at 87.75, and Mr. Blythe's halo is gone, though he's still the
     only guest who knows his story.

4. **A guest goes home through a screen that covers the door.**
   - Input: in evening 3, at once drag the screen at (-20, -9.5) by its middle to (-2, 20). It rests from
     (-5.5, 19.1) to (1.5, 19.8), across the bottom door. At 5 seconds, call a cab for Judge Tanaka (315).
   - Right: the judge gives up after 30 seconds, as in the ticket's case 6, and as the other 22 guests
     within 9 meters of that door do.
   - Seen: at 10.5 seconds the judge has "gone home" from the room's side of the screen, and a newcomer
     comes in.

### For the owner to decide

README.md names each of these, and each could hurt a player.

- **A cab can leave a favor that can't be granted.** In evening 9 at 30 seconds, Aunt Kaplan asks for
  "The mayor and the pearls", which only Judge Vane knows. Call his cab, and nobody knows it, but the
  favor stays open and is missed at 90. A miss offends the asker and ends the run, though the ticket
  says that a cab does neither. Should that favor be withdrawn?
- **Toasts hold up the only cab.** In evening 3, call Admiral Vane's at 55 seconds, and tap a glass at
  (-2, 10) every 9 seconds, as for a story favor. A walk of 6 seconds takes 72, and no other cab can be
  called meanwhile. Should the cab's guest walk on through a hush?
- **An asker or a bore can't have a cab,** which the ticket doesn't say. That question is still open at
  the top of README.md.
