# Reviews

## 2027-01-09, at 2f606f0

I read the code, and played the page in Chromium with a GPU: `G` in dialogs and with the GPU lost, a
double click on the cab's button, a drag let go over the panel, odd evening numbers, the card at 960
by 600 and on a phone, and 150 random steps. Without the page, I ran 892 cabs in a row over twelve
evenings, cabs past screens in many places, and six ten-minute evenings with a meddling host. In those
six I checked the proved rules on circles, snacks, names, favors and newcomers at each beat, and none
broke.

Each bug below was seen in the page. Times are from the opening. Places are in meters from the middle
of the room, with x to the right and y down, and a guest's id is in brackets.

### Bugs, worst first

1. **A guest sticks at the end of a lone screen, and gives up on their cab.**
   - Input: in evening 3, at once drag the middle screen by its middle to (0, 14). At 10 seconds, call
     a cab for Count Quill (194).
   - Right: he walks around the screen and goes home. It stands alone, over 4 meters from any wall,
     and the door is open. Only a guest who *can't* reach the door is meant to give up.
   - Seen: he reaches the screen's end in 4 seconds, and stands at (3.3, 11.8) for the other 26, beside
     a circle. Then he "couldn't reach the door", and no newcomer comes. Tried one at a time, 12 of the
     29 guests who had that screen in their way gave up.
   - It can happen with nothing moved, though seldom (1 of 596 calls with a screen in the way). Leave
     evening 2 alone, and at 90 seconds call a cab for Miss Vane (59). She stands at (-23.2, -10.4)
     for some 20 seconds, and gives up at 120.

2. **A guest who wants a snack refuses a tray that's set beside them, and is then offended.**
   - Input: in evening 75, Colonel Zhao (358) asks for a snack at 10 seconds. At 11, drag the screen at
     (17, -8) by its middle into the bottom left corner. At 14, set a tray in that corner, behind it. At
     45, with 25 seconds left, set another tray 1.4 meters from him, on his side of the screen.
   - Right: he takes a snack, and the favor is granted. The bar still says that he "wants a snack",
     and the help says to "set a tray down beside the asker". README.md lets a guest lose their appetite
     over a tray that they can't reach, but here that leaves an open favor that nothing can grant.
   - Seen: he stays within 2 meters of the tray and takes nothing, while others do. At 70 the notice is
     "Missed: Colonel Zhao never got a snack."

3. **A newcomer loses their halo as soon as another arrives.**
   - Input: leave evening 3 alone, and at 76 seconds call a cab for Admiral Vane (369).
   - Right: Mr. Blythe, who arrives at 83, keeps his halo for the usual 25 seconds. The help says "A halo
     marks a newcomer. Once they're in a circle, tap a glass beside them", and the ticket's case 5 has
     a cab and a farewell bring two newcomers close together.
   - Seen: a farewell's newcomer arrives at 87.75, and Mr. Blythe's halo is gone, though he's still the
     only guest who knows his story.

4. **A guest goes home through a screen that covers the door.**
   - Input: in evening 3, at once drag the screen at (-20, -9.5) by its middle to (-2, 20). It rests from
     (-5.5, 19.1) to (1.5, 19.8), across the bottom door. At 5 seconds, call a cab for Judge Tanaka (315).
   - Right: the judge gives up after 30 seconds, as in the ticket's case 6, and as the other 22 guests
     within 9 meters of that door do.
   - Seen: at 10.5 seconds the judge has "gone home" from the room's side of the screen, and a newcomer
     comes in.

### For the owner to decide

README.md names each of these, and each could hurt a player.

- **A cab can leave a favor that can't be granted.** In evening 9 at 30 seconds, Aunt Kaplan asks for
  "The mayor and the pearls", which only Judge Vane knows. Call his cab, and nobody knows it, but the
  favor stays open and is missed at 90. A miss offends the asker and ends the run, though the ticket
  says that a cab does neither. Should that favor be withdrawn?
- **Toasts hold up the only cab.** In evening 3, call Admiral Vane's at 55 seconds, and tap a glass at
  (-2, 10) every 9 seconds, as for a story favor. A walk of 6 seconds takes 72, and no other cab can be
  called meanwhile. Should the cab's guest walk on through a hush?
- **An asker or a bore can't have a cab,** which the ticket doesn't say. That question is still open at
  the top of README.md.

## 2027-01-09, at 981bbb1

The review above was mostly of cabs, so this one looked at the picture, the glass, story favors and
the controls. I read the code, and played the page in Chromium with a GPU: the keys in the help and
after the favors' switch, a double click, a canceled touch and three fingers, windows down to 320 by
200, a hidden tab, one evening at 10, 60 and 144 frames a second, toasts in a hurry at low frame rates,
and the switch and the guest book after 25 favors. Without the page, I ran two evenings for two hours
each, 6,000 drags of screens, crowds among heaps of screens, and ten evenings of toasts to see that no
farewell was lost. I didn't retry the bugs above, and no code has changed since.

Both bugs were seen in the page. Times, places and ids are given as above.

### Bugs, worst first

1. **A petal wears the color of a story that its guest doesn't know.**
   - Input: leave evening 3 alone, and at 15 seconds follow Mr. Bellweather (130), at (-7.1, -2.7).
     Then tap a glass on him.
   - Right: he shows yellow, for "The cook and the balloon", or at least enough of it to be seen.
     README.md and the panel say that a petal is in the color of the story that its guest last learned
     or told, and README.md says that it's a story that they know. The host picks a toast by that color.
   - Seen: he's violet from head to hem, like those who know "The heiress and the duel", though his
     card has no violet among his three stories. He has heard 18 of its 20 parts, and hears no more of
     it for the first half minute. The toast is of the yellow story: "78 guests learned “The cook and
     the balloon” from Mr. Bellweather."
   - It's common. In nine of ten looks over five minutes, from one to six guests had stopped at 18 or
     19 parts.

2. **A glass that's tapped in the middle of a petal gives the toast to a neighbor.**
   - Input: in evening 3, tap a glass at (3, 3) at 60 seconds. At 63, pause, and tap another at
     (10.2, -8), which is the middle of the green petal of Aunt Vane (90). She's in a circle, and isn't
     eating. Go on.
   - Right: she's marked, and toasts with her green story. README.md says that a tapped guest gives
     the toast, and the help says to tap the glass "on the wearer". No other petal touches that spot,
     and a tap there with Look follows her.
   - Seen: Professor Moreau (40) is marked, and toasts with his blue one: "23 guests learned “The twins
     and the soufflé” from Professor Moreau."
   - In a hush, as when the host corrects a first tap, 87 of 301 such taps went to someone else. With
     no hush, 4 of 728 did. For one of those, pause evening 3 at 60 seconds, and tap Captain Rao (38) at
     (6.8, -12). Colonel Finch gives the toast.

### For the owner to decide

Each follows from README.md's rules, and each could hurt a player.

- **The help's advice on newcomers often spreads the wrong story.** It says to tap a glass beside a
  newcomer once they're in a circle, but they may have learned an old story by then. In evening 4 at 16
  seconds, Judge Vane (222) still has his red halo, and is the only one who knows "The mayor and the
  pearls". Tap him, and he toasts with "The twins and the soufflé". In six evenings left alone, 53 of 84
  newcomers wore another story for some of the time that they stood in a circle with a halo. Should a
  guest with a halo toast with the story that they brought?
- **A story that's asked for can lose all its wearers, with no cab called.** In evening 14, Baroness
  Gallow asks for "The tenor and the lost will" at 270 seconds. From 277 to 298, picking her favor marks
  nobody, and no tap can toast with that story, though one guest knows it. Her time runs on. In 24
  evenings left alone, that befell 7 of 192 story favors, for 2 to 28 seconds. Should those who know
  the story be marked then, and toast with it?
- **A double click with Snacks fetches two trays.** In evening 3, click (5, 5) twice, 150 ms apart. The
  first tray is still on its way, so a second is sent for, and the tally goes from 36 served to 108.
  That's half of the trays on one spot. Should the second press take the first tray, as in a pause?
