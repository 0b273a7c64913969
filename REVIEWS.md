# Reviews

## 2027-01-08, after "A key to mute" (73ad6cd)

I drove the built page in headless Chromium. Nobody listened to it. Unless a line says otherwise,
it's on route 42 at Haraka, with a saved delay of 70.

**Tried, with nothing wrong:**
- 45 chases and 600 tries on a simulated clock, against a model written from README.md. They had
  every pace, delays from −100 to 500, taps on each rule's edge, and pauses by Escape, M and leaving
  the window. Every verdict, gap, score, tip and choice of phrase agreed.
- 5,000 random keys, clicks, waits and changes from another tab. Whenever the button showed muted,
  the speaker was turned down and nothing was spoken. On the live clock, a muted showing and a muted
  chase were silent.
- Muting with a second tab, going Back to a page that was muted meanwhile, Caps Lock, and saved
  settings that were cut short.
- Typed numbers in seven languages, and eight screens at 21 phone sizes. Nothing that fitted before
  the Mute button has stopped fitting.

### Bugs, worst first

1. **A refused route goes unheard if you leave the field by a button, and another route is run.**
   - Input: on a touch screen, type 10000 as the route and tap "Run after it" or "Rehearse". A mouse
     does the same, and so does a delay of 600 with "Measure it".
   - Right: "A route is a whole number from 1 to 9,999. Still route 42." can be heard or read.
     README.md says that when you leave the field, the guide refuses the number and says which is
     still in use.
   - Seen: the refusal is cut off and its caption replaced, 7 ms later by "Rehearse" and about
     140 ms later by "Run after it". Route 42 starts, and nothing on the page says which route it is.
2. **In the help, M does nothing after Tab.**
   - Input: H, Tab (or Shift+Tab), M.
   - Right: the reading stops and the game is muted. The ticket and README.md say that M works in
     the help.
   - Seen: the page gets the key, but the reading goes on and nothing is muted. After a second Tab,
     M works. A browser with a toolbar may take the focus at that Tab, which I couldn't try.
3. **Four slips can be counted as three, so R takes the wrong phrase.**
   - Input: in a chase's phrase 1, land steps 1 to 4. Tap 150 ms before step 5 and 150 ms after it,
     and once 140 ms after step 6, leaving out step 7. In phrase 2, leave out the first four steps
     and land the rest. Then Escape and R.
   - Right: "Phrase 1, Moi Avenue, two bars behind.", the earlier of two phrases with four slips.
     Step 5 is mistimed and has an extra tap, step 6 is mistimed, and step 7 is missed. The game
     itself calls either half "Ragged." when it's played alone.
   - Seen: "Phrase 2, Moi Avenue, three bars behind." Without the tap after step 6, it takes
     phrase 1. Both verdicts were right.

### For the owner to decide

- **Should the Mute button stay in its place?** Muting a chase or a try changes the row of options.
  A second press on the same spot, to bring the sound back, then turns the lights out and leaves the
  game muted (1280 by 800, 360 by 740, and a try at 390 by 700). In a try at 844 by 390 it turns
  off the spoken guide. Both are saved.
- **Should the results show the score outside the caption?** M there replaces the caption, and after
  M again the score is nowhere on the screen. A best score is still saved.
- **Should a short break in the sound cost ground?** README.md says that one under half a second
  goes unnoticed, unless the browser reports it. I held the speaker's clock for 150, 300 and 450 ms
  after step 3, and kept tapping in tempo. Each time a faultless echo got "Stumbled. Three bars."
- **Should a page that opens muted keep its welcome?** M says "Sound on.", and the welcome is never
  spoken, so someone with their eyes shut isn't told the keys.
- **Should Mute be in view on a phone's first screen?** At 390 by 700 and 360 by 740 you have to
  scroll to it, as you already did for the other options.

The sound check still takes 750 ms for −50 and two seconds for 400, which the owner has accepted.
