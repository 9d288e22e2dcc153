# Reviews

## 2027-01-08, of 9281876

Three small bugs, none of them in the queue's order, Undo or the speaking times.

### What I tried

All of it was on the built page in Chromium.

- 6,000 random taps (names, Reply, Procedure, tabs, Bring here and Undo), timed and untimed, at
  limits of 1 to 3, with gaps on both sides of the five seconds. After each, the list of hands and
  its reasons matched a separate model of the rules.
- Reloading, restarting and killing the browser; two tabs, a frozen tab and going Back to one; full
  storage, a save that's cut short, and the device's clock put back.
- Double clicks, a double tap, a held Enter, and keys in menus and behind Settings.
- Pasted lists, odd names and topics, bad numbers, the copy and the CSV.
- A report of 600 people; 200 people with 20 topics, 400 turns and 240 hands (the slowest tap took
  0.6 s), and then 500 undos; 18 topics on a laptop, a phone and the room's display.

### Bugs, worst first

**1. Saving Settings puts back the agenda's old order, after another tab has changed it.**

- Input: open a meeting on Rent, Roof and Bins in two tabs. In the first, open Settings and add the
  topic Gate, without saving. In the second, open Settings, move Bins above Roof, and save. Then
  save in the first.
- Right answer: Rent, Bins, Roof, Gate. README.md says "A form that's open takes in another tab's
  changes, and keeps its own", and the two changes don't clash.
- What it did: both tabs end with Rent, Roof, Bins, Gate. Nothing warns of it, and Undo is off in
  the second tab.

**2. Typing a whole name after / can raise someone else's hand.**

- Input: enter the people `Jo  Li, Jo Lin, Bo`, with two spaces in the first name, and open the
  floor. Her tile reads "Jo Li". Press /, type `Jo Li` and press Enter.
- Right answer: Jo Li's hand rises. README.md says that people are known by their names "whatever
  the capitals and spacing", and that "typing a whole name finds that person first".
- What it did: Jo Lin's hand rose, and Jo Li wasn't offered. With no Jo Lin in the meeting, it says
  "Nothing matches."

**3. "Open discussion" is in the next form, though the chair never typed it.**

- Input: open a meeting with no topics, and start Di. In Settings, add Roof and save. Press End
  meeting, New meeting and Start again.
- Right answer: the form lists Roof alone. README.md says that it doesn't list "Open discussion"
  "unless the chair typed it in as a topic".
- What it did: it lists Open discussion and Roof, and the next meeting opens on Open discussion.

### For the owner to decide

Each looks deliberate or is a gap that README.md names, but could hurt someone. Unless it says
otherwise, the topics are Rent, Roof and Bins, and the limit is two.

1. **A row can say "Reply cut off" before it is, and Reply then lowers the hand.** Di makes a point,
   Ana and Bo reply, and Ed's reply is held. Tap Flo. Ed's row now reads "Reply cut off · now a
   point", though Flo hasn't begun. His Reply button is still on, so a chair who goes by the row and
   presses it to renew (rule 8) takes him out of the queue. Should the row say "held" until then?
2. **Next offers held replies without end, while someone waits on another topic.** With Gus parked
   for Roof, Ana, Bo and Di replied in turn up to "Replies: 7 of 2", since rule 7 is only for a
   pair. With Cy left on Rent, Ana and Di alone reached "6 of 2" on Roof. Should those hands count?
3. **Bring here gets a pair past their limit.** Ana's third reply is held as "same two people", so
   Next goes to Roof, where Cy is parked. Press Bring here, and that reply is direct and ahead of
   Cy, though it answers the same point. Should it stay held?
4. **Bring here leaves a hand whose person has a newer one here,** though the ticket has no such
   exception. Ana and Bo are left on Rent, and Cy and then Ana ask on Roof. The queue becomes Bo,
   Cy, Ana, though Ana asked first. Should she get her older place?
5. **A reply can be held before its point has had two.** Di makes a point and Ana replies. Bo makes
   a point, Ana replies, and Bo's answer is held as "same two people" at "Replies: 1 of 2", since
   Ana's reply to Di counts against Ana and Bo. Also, after two replies on Rent and a point by Cy on
   Roof, go back to Rent: the first reply to Cy is held as "limit reached".
6. **Putting the device's clock back loses time, without a word.** Seven minutes in, with Ana two
   minutes into her turn, put it back an hour and end the meeting. The report has Di at 5:01, but
   0:00 for Ana, for each topic and for the meeting.
7. **Undoing Pause charges the break to the speaker.** After a minute's speech and ten minutes'
   pause, Undo gives Di 11 minutes.
8. **A save that can be read is trusted.** With Ana deleted by hand from its people, she's still in
   the queue, but the report says that nobody was never reached.
9. **A topic that's added again with other capitals is a new one,** though the form takes them for
   the same. Use five minutes on Rent, remove it, and add "rent". The report has both "rent" at 0:00
   and "Rent" at 5:01.

The owner has already let the rules behind 6, 7 and 8 stand.

## 2027-01-08, second review, of e7271c2

Three more small bugs, none of them in the forecast or the topics' time. The code hasn't changed
since the review above, so its three are still open.

### What I tried

All of it was on the built page in Chromium, where the review above hadn't looked.

- 3,240 random steps in 36 meetings, timed and untimed, with pauses, parking, Bring here, Undo and
  Settings. After each, the waits, "Time runs out", the forecast's words and the topic's time left
  matched a separate model, which took the saved meeting and the page's order of hands as given. No
  two turns overlapped on the timeline.
- Removing, adding and reordering topics with a mistake in the form, and saving with a name or a
  topic half entered.
- Names in Hindi, Thai, Japanese, Korean and Yoruba, emoji, numbers and `__proto__`; an input
  method's Enter; and the keys once the button that had the focus has gone.
- Typing on the first screen with a slow or hidden second tab, and reloading the room's display
  again and again during 120 taps.
- Double clicks on buttons that close a menu, a dialog or a screen; phones from 320 pixels wide, and
  on their side; sorting the report, and its print layout.

### Bugs, worst first

**1. On a narrow phone, the words beside Undo can't be read.**

- Input: open a meeting on a touch screen of 360 by 740, and tap Ana.
- Right answer: "Ana has a new point" is beside Undo. README.md says that Undo "takes back the tap
  that's named beside it", and the ticket names Bring here's step and asks for it on a phone.
- What it did: it shows "A…" over "h…". After Bring here, it shows "B…" over "the". The words have
  22 pixels at that width, 37 at 375, and none at 320, where Undo's edge is off the screen too.

**2. Removing one topic wipes another's mistyped minutes, and the form is then accepted.**

- Input: open a meeting on Rent (10 minutes), Roof (20) and Bins (10). In Settings, change Roof's
  minutes to `7.5` or `15m`, remove Bins, and save.
- Right answer: Roof's field keeps what was typed, and Save is refused, as it is if Bins stays.
  Rule 10 allows only whole minutes, and the chair never cleared the field.
- What it did: Roof's field went blank, and Settings saved with no warning. Roof has neither 7.5 nor
  its old 20, and gets a blank topic's share. Moving Bins above Roof by the keys does the same. On
  the first screen, if those were the only minutes, the meeting opens untimed.

**3. Typing a whole name after / can raise the hand of someone with one more accent.**

- Input: enter the people `Ayọ̀, Ayọ`, in that order, and open the floor. The first ends in U+1ECD
  and U+0300, and the second in U+1ECD alone. Press /, type `Ayọ` and press Enter.
- Right answer: Ayọ's hand rises. README.md says that "typing a whole name finds that person first",
  and it does for Zoe and Zoë.
- What it did: Ayọ̀ was offered first, and her hand rose. `Ọlẹ́, Ọlẹ` does the same.

### For the owner to decide

1. **One forgotten Finish skews the forecast, and can't be corrected.** In an untimed meeting, leave
   Di's point running for 34 minutes, finish it, and tap Ana, Bo and Cy. It says "0 of 3 hands will
   fit" beside "All would, at 2:00 a point", which is already the allowance. Should a turn's length
   be editable, or count for only so much in the average?
2. **The room is told "soon" of a reply that Next will pass over.** Park Cy for Roof, untimed, and
   let Ana and Di reach their limit. With Ana's third reply up, Next reads "Next topic: Roof", but
   the forecast says "Everyone will fit", and the room's display has Ana first, as "soon" though
   held. Should a reply that rule 7 passes over be in the forecast?
3. **A turn of no length counts as having spoken.** Tap Ana, Bo and Cy, and click Next three times
   quickly. The second click is ignored, but the third starts Bo. Ana is out of the queue, and is
   reported with "1 point" of 0:00, and not as never reached. Undo mends it, if the chair notices.
4. **The report's Undo has no words beside it, and sits next to Reopen.** End the meeting a minute
   into Di's point, and press Undo ten minutes later. Di is speaking, at 11:00. Charging that time
   is decided, but nothing on that screen tells the two buttons apart.
5. **A topic that's entered twice is dropped without a word.** Rent, Break, Roof, Break gives an
   agenda with one Break. Should the form say so?
6. **Long names push the room's display off the screen.** With a topic of two lines and five names
   like "Christopher Featherstonehaugh" in the queue, the fifth is cut off at 1280 by 720, and "and
   1 more" and the timeline are out of view. It overflows at 1920 by 1080 too.
