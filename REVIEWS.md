# Reviews

## 2027-01-08, of 9281876

Three small bugs, none of them in the queue's order, Undo or the speaking times.

### What I tried

All of it was on the built page in Chromium.

- 6,000 random taps (names, Reply, Procedure, tabs, Bring here and Undo), timed and untimed, at
  limits of 1 to 3, with gaps on both sides of the five seconds. After each, the list of hands and
  its reasons matched a separate model of the rules.
- Reloading, restarting and killing the browser; two tabs, a frozen tab and going Back to one; full
  storage, a save that's cut short, and the device's clock put back.
- Double clicks, a double tap, a held Enter, and keys in menus and behind Settings.
- Pasted lists, odd names and topics, bad numbers, the copy and the CSV.
- A report of 600 people; 200 people with 20 topics, 400 turns and 240 hands (the slowest tap took
  0.6 s), and then 500 undos; 18 topics on a laptop, a phone and the room's display.

### Bugs, worst first

**1. Saving Settings puts back the agenda's old order, after another tab has changed it.**

- Input: open a meeting on Rent, Roof and Bins in two tabs. In the first, open Settings and add the
  topic Gate, without saving. In the second, open Settings, move Bins above Roof, and save. Then
  save in the first.
- Right answer: Rent, Bins, Roof, Gate. README.md says "A form that's open takes in another tab's
  changes, and keeps its own", and the two changes don't clash.
- What it did: both tabs end with Rent, Roof, Bins, Gate. Nothing warns of it, and Undo is off in
  the second tab.

**2. Typing a whole name after / can raise someone else's hand.**

- Input: enter the people `Jo  Li, Jo Lin, Bo`, with two spaces in the first name, and open the
  floor. Her tile reads "Jo Li". Press /, type `Jo Li` and press Enter.
- Right answer: Jo Li's hand rises. README.md says that people are known by their names "whatever
  the capitals and spacing", and that "typing a whole name finds that person first".
- What it did: Jo Lin's hand rose, and Jo Li wasn't offered. With no Jo Lin in the meeting, it says
  "Nothing matches."

**3. "Open discussion" is in the next form, though the chair never typed it.**

- Input: open a meeting with no topics, and start Di. In Settings, add Roof and save. Press End
  meeting, New meeting and Start again.
- Right answer: the form lists Roof alone. README.md says that it doesn't list "Open discussion"
  "unless the chair typed it in as a topic".
- What it did: it lists Open discussion and Roof, and the next meeting opens on Open discussion.

### For the owner to decide

Each looks deliberate or is a gap that README.md names, but could hurt someone. Unless it says
otherwise, the topics are Rent, Roof and Bins, and the limit is two.

1. **A row can say "Reply cut off" before it is, and Reply then lowers the hand.** Di makes a point,
   Ana and Bo reply, and Ed's reply is held. Tap Flo. Ed's row now reads "Reply cut off · now a
   point", though Flo hasn't begun. His Reply button is still on, so a chair who goes by the row and
   presses it to renew (rule 8) takes him out of the queue. Should the row say "held" until then?
2. **Next offers held replies without end, while someone waits on another topic.** With Gus parked
   for Roof, Ana, Bo and Di replied in turn up to "Replies: 7 of 2", since rule 7 is only for a
   pair. With Cy left on Rent, Ana and Di alone reached "6 of 2" on Roof. Should those hands count?
3. **Bring here gets a pair past their limit.** Ana's third reply is held as "same two people", so
   Next goes to Roof, where Cy is parked. Press Bring here, and that reply is direct and ahead of
   Cy, though it answers the same point. Should it stay held?
4. **Bring here leaves a hand whose person has a newer one here,** though the ticket has no such
   exception. Ana and Bo are left on Rent, and Cy and then Ana ask on Roof. The queue becomes Bo,
   Cy, Ana, though Ana asked first. Should she get her older place?
5. **A reply can be held before its point has had two.** Di makes a point and Ana replies. Bo makes
   a point, Ana replies, and Bo's answer is held as "same two people" at "Replies: 1 of 2", since
   Ana's reply to Di counts against Ana and Bo. Also, after two replies on Rent and a point by Cy on
   Roof, go back to Rent: the first reply to Cy is held as "limit reached".
6. **Putting the device's clock back loses time, without a word.** Seven minutes in, with Ana two
   minutes into her turn, put it back an hour and end the meeting. The report has Di at 5:01, but
   0:00 for Ana, for each topic and for the meeting.
7. **Undoing Pause charges the break to the speaker.** After a minute's speech and ten minutes'
   pause, Undo gives Di 11 minutes.
8. **A save that can be read is trusted.** With Ana deleted by hand from its people, she's still in
   the queue, but the report says that nobody was never reached.
9. **A topic that's added again with other capitals is a new one,** though the form takes them for
   the same. Use five minutes on Rent, remove it, and add "rent". The report has both "rent" at 0:00
   and "Rent" at 5:01.

The owner has already let the rules behind 6, 7 and 8 stand.
