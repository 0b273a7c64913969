# Reviews

The ticket "Buttons under my thumbs, and two lost messages" (12bbfac) dealt with both reviews below.
M after Tab in the help and the count of slips stand as limits, which README.md gives. The other bugs
are fixed, and the questions are settled.

## 2027-01-08, after "A key to mute" (73ad6cd)

I drove the built page in headless Chromium. Nobody listened to it. Unless a line says otherwise,
it's on route 42 at Haraka, with a saved delay of 70.

**Tried, with nothing wrong:**
- 45 chases and 600 tries on a simulated clock, against a model written from README.md. They had
  every pace, delays from −100 to 500, taps on each rule's edge, and pauses by Escape, M and leaving
  the window. Every verdict, gap, score, tip and choice of phrase agreed.
- 5,000 random keys, clicks, waits and changes from another tab. Whenever the button showed muted,
  the speaker was turned down and nothing was spoken. On the live clock, a muted showing and a muted
  chase were silent.
- Muting with a second tab, going Back to a page that was muted meanwhile, Caps Lock, and saved
  settings that were cut short.
- Typed numbers in seven languages, and eight screens at 21 phone sizes. Nothing that fitted before
  the Mute button has stopped fitting.

### Bugs, worst first

1. **A refused route goes unheard if you leave the field by a button, and another route is run.**
   - Input: on a touch screen, type 10000 as the route and tap "Run after it" or "Rehearse". A mouse
     does the same, and so does a delay of 600 with "Measure it".
   - Right: "A route is a whole number from 1 to 9,999. Still route 42." can be heard or read.
     README.md says that when you leave the field, the guide refuses the number and says which is
     still in use.
   - Seen: the refusal is cut off and its caption replaced, 7 ms later by "Rehearse" and about
     140 ms later by "Run after it". Route 42 starts, and nothing on the page says which route it is.
2. **In the help, M does nothing after Tab.**
   - Input: H, Tab (or Shift+Tab), M.
   - Right: the reading stops and the game is muted. The ticket and README.md say that M works in
     the help.
   - Seen: the page gets the key, but the reading goes on and nothing is muted. After a second Tab,
     M works. A browser with a toolbar may take the focus at that Tab, which I couldn't try.
3. **Four slips can be counted as three, so R takes the wrong phrase.**
   - Input: in a chase's phrase 1, land steps 1 to 4. Tap 150 ms before step 5 and 150 ms after it,
     and once 140 ms after step 6, leaving out step 7. In phrase 2, leave out the first four steps
     and land the rest. Then Escape and R.
   - Right: "Phrase 1, Moi Avenue, two bars behind.", the earlier of two phrases with four slips.
     Step 5 is mistimed and has an extra tap, step 6 is mistimed, and step 7 is missed. The game
     itself calls either half "Ragged." when it's played alone.
   - Seen: "Phrase 2, Moi Avenue, three bars behind." Without the tap after step 6, it takes
     phrase 1. Both verdicts were right.

### For the owner to decide

- **Should the Mute button stay in its place?** Muting a chase or a try changes the row of options.
  A second press on the same spot, to bring the sound back, then turns the lights out and leaves the
  game muted (1280 by 800, 360 by 740, and a try at 390 by 700). In a try at 844 by 390 it turns
  off the spoken guide. Both are saved.
- **Should the results show the score outside the caption?** M there replaces the caption, and after
  M again the score is nowhere on the screen. A best score is still saved.
- **Should a short break in the sound cost ground?** README.md says that one under half a second
  goes unnoticed, unless the browser reports it. I held the speaker's clock for 150, 300 and 450 ms
  after step 3, and kept tapping in tempo. Each time a faultless echo got "Stumbled. Three bars."
- **Should a page that opens muted keep its welcome?** M says "Sound on.", and the welcome is never
  spoken, so someone with their eyes shut isn't told the keys.
- **Should Mute be in view on a phone's first screen?** At 390 by 700 and 360 by 740 you have to
  scroll to it, as you already did for the other options.

The sound check still takes 750 ms for −50 and two seconds for 400, which the owner has accepted.

## 2027-01-08, a second look (3b2cc65)

The code is the same as above, so those bugs and questions stand. This time I used touches, the
mouse and the live clock, in headless Chromium. Nobody listened, the touch screen was emulated, and
speech was only logged. Unless a line says otherwise, it's route 42 at Haraka, with a delay of 70.

**Tried, with nothing wrong:**
- Five faultless chases on the live clock, each of which landed every step: after 40 seconds of
  silence, with the processor slowed six times, at 16 kHz with a delay of 500, asking for a 170 ms
  buffer with a delay of −100 (those two at Mbio), and while the saved pace and bests changed.
- Sound checks by touch with uneven taps, a try with overlapping thumbs, and really switching tabs
  during a chase, a try and a sound check.
- Space after clicking seven of the buttons, keys after a click on the page's margin, and holding
  Space, Enter or Escape across a change of screen. The pads stay in view at 11 window sizes.
- N and the delay's field in ten locales, seven odd addresses, and forced colors.
- 100 stopped tries, and muting and unmuting 100 times, which left no audio nodes behind.

### Bugs, worst first

1. **On a touch screen, the step that follows a cut in the sound can throw the chase away.**
   - Input: at 844 by 390, tap "Run after it" and echo phrase 1 on the pads, for 140 points. Land
     two steps of phrase 2, and suspend the page's audio. Take step 3 in time, on the middle of the
     right pad.
   - Right: it stays paused with 140 points, and carries on with phrase 2 when asked. README.md says
     that a cut costs no ground, and that only Space carries on. The ticket on cuts (f5b505b) says
     that it stays paused if a foot is pressed. A player can't see a cut coming.
   - Seen: the step presses "Back to the start", which has taken the pad's place. "The sound
     stopped." is cut off by "Back at the Tusks.", and the chase can't be got back.
   - At 390 by 700, a step three quarters of the way down the right pad does the same. One on its
     middle presses "Carry on", so the chase starts again unasked.
2. **On a touch screen, a late step in a try wipes the verdict and changes the phrase.**
   - Input: at 390 by 700, tap "Rehearse" and "Try it". Echo phrase 1 two beats late, on the middle
     of each pad.
   - Right: "Stumbled. You missed step 1.", with the try's marks, still on phrase 1. README.md says
     that taps outside your turn cost nothing, and the same steps by F and J can't change the phrase.
     Rehearsing is meant for the player who's lost like this.
   - Seen: the last step presses "Previous phrase". The verdict and its tip are cut off by "Phrase
     16, The Old Port, two bars behind." A bar late, three steps press buttons, and it ends on
     phrase 2. At 844 by 390, the buttons under the pads are "Show me" and "Change gap".
3. **When nothing can be saved, a notice covers Pause and Mute during the chase.**
   - Input: at 390 by 700 or 844 by 390, with the site's storage full, tap Mbio and "Run after it".
     Then tap where Pause or Mute is.
   - Right: the chase pauses. The ticket on cuts counted a notice that stays into a chase and covers
     Pause as a fault, and muting is meant to take one touch.
   - Seen: "Your changes couldn't be saved on this device." takes both taps, and the cart runs on.
     At 390 by 700 it was still there after 30 seconds, and it also covers the bottom of both pads.
     Blocked storage brings the same notice. "Dismiss" clears it.

### For the owner to decide

- **Should Space press the button that you've tabbed to?** It runs the screen's own command instead.
  In a pause, Tab to Mute and press Space: the chase carries on, aloud. Enter does press a button.
- **Should a failure to save be spoken?** The guide says nothing of bug 3's notice, so someone with
  their eyes shut isn't told that their settings and best score won't be kept.
