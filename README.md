# Who Speaks Next

A discussion queue for whoever is chairing. It puts new voices first, allows brief direct replies,
and says who will fit before time runs out. There's no server, and nothing leaves the browser.

It's written in Stet, whose pages are experimental. It has only been tried in Chromium.

    stet run --watch    # serves it on port 8080 (needs Node 22.15 or later)
    stet test           # runs the tests, some of them in Chromium
    stet prove          # proves the claims
    stet release        # writes the site to site/dist, which works in any folder

## Using it

Paste in the names and open the floor, or press **Try a sample meeting**.

- **Tap a name** when a hand rises, again when they start talking, and once more when they stop.
  **Next** starts whoever is first, and ends the turn before.
- **Reply** and **Procedure** raise those kinds of hand, and the bookmark parks a point for another
  topic. Just after a tap on that name, they mark its hand instead (rule 6). Pressing one that's
  already on lowers that hand.
- **The tabs** move the meeting to another topic. **Settings** adds people, topics or time.
- **Undo** takes back the tap that's named beside it.
- **The projector button** opens a display for the room, in another tab of the same browser.
- **End meeting** shows each person's speaking time and who was never reached, to copy or download.
- **Keys:** N is next, F is finish, P is pause, Ctrl+Z is undo, and / finds a name.

In a laptop's window, the names and the queue each scroll by themselves, so the time left, the
speaker, Next and Undo stay in view.

The meeting and its clock outlast a reload. Undo goes back 500 taps, but not past a reload or a
change made in another tab.

## The rules

1. **Procedural questions** go first, then **direct replies**, then **new points**.
2. **Among new points, someone who hasn't spoken goes before someone who has.** Ties go to the
   earlier hand. Only a point or a direct reply counts as having spoken, here and in the report, so
   asking a procedural question never changes the order of anyone's points and replies.
3. **A point gets only so many replies,** two unless you change it. Further ones are held, and once
   another point is made, they wait among the new points. One that's taken as a point is a point in
   every count: it doesn't add to a pair's replies, and doesn't restart their count.
4. **Two people can't exceed the reply limit while others wait.** A new point from one of the two
   doesn't restart their count, and nor does anyone's procedural question. Each topic has its own
   count.
5. **Undoing a tap restores the exact previous queue.** The clock is as if the tap never happened.
6. **Each name has its own five seconds,** from the tap on it that raised its hand, whatever is
   tapped in between. Before they're up, Reply, Procedure or the bookmark marks that hand, if it's
   still up and unmarked. Otherwise they add another. A marked hand keeps the moment that it rose,
   both for its order and for which point a reply answers.

The forecast expects a turn to take the average of today's turns of its kind, with the allowance
counted as two of them. It runs through the queue, and then the hands parked for later topics.

Where the brief is silent, these were decided:

- The rules order the queue, but the chair can start anyone, since the page has to record who
  really spoke. Nobody is stopped at their allowance, though their timer turns red.
- While a pair are at their limit, any reply of theirs is held for a third person, even one that's
  been cut off and will be taken as a point.
- Someone may have one hand of each kind up, so a question doesn't cost them their place.
- If the topic changes within a name's five seconds, Reply or Procedure brings that hand along.
- Hands that are left on a topic stay there, in case the meeting comes back to it.
- "Never reached" means that someone had a hand up at the end, parked or not, and hadn't spoken.
- A question's time and turn are in its asker's line of the report. So someone who only asked one
  has speaking time, and is also listed as never reached or, with no hand up, as not having spoken.
- People are known by their names, so namesakes need an initial. A person or a topic that has a
  hand or a turn can't be removed or renamed.

## What's proved

The queue's rules are stated in [fairness.stet](site/src/rules/fairness.stet), apart from the code
that keeps them. They're proved for every place in any queue, supposing that those in front speak.

- Each hand on the current topic has exactly one place, and a parked hand has none.
- Procedural questions come first, in the order raised.
- Between any two hands that are up for new points, someone who has made no point or reply goes
  before someone who has, and ties go to the earlier hand.
- Questions that have been asked change no hand's standing: whether it's a new voice, a direct reply
  or a held one.
- Once the latest point has had its limit of replies, no other reply to it goes before a new point.
- Once two people have made the limit of direct replies with nobody else's point or reply between,
  no reply of theirs goes before a third person's hand of any kind.
- Until one of those limits is reached, a reply to the latest point waits only for questions and
  for earlier replies to it.
- Undo straight after a tap that changed something restores the whole meeting, and so its queue.
- Calling someone takes down no other hand, and changing the topic takes down none.
- Given which hand to mark, marking changes only its kind or topic. It stays as early as it was, and
  no other hand is added, lowered or changed.
- Given a start and each turn's expected length, a hand is said to fit just when it would end by the
  deadline, and never when one ahead of it doesn't.
- Given the recorded speeches and hands, a person's time is the sum of their speeches, and they're
  "never reached" just when they have a hand up and have made no point or reply.

## What's only tested

- Where a cut-off reply ends up, and that its turn is recorded as a point.
- That a question leaves the whole order of points and replies as it was, on every topic.
- Which hand a mark applies to, and the five seconds.
- What each tap does, the clock, and the recording of speeches and of which point a reply answers.
- Undoing several taps in a row, and Redo.
- The expected lengths, the order of parked hands, and the advice on how short points should be.
- Saving, sharing between tabs, and all that the page draws, copies or downloads.

## The code

site/src/rules/ has the rules, with no vars or views. site/src/state.stet holds and saves the
meeting, and site/src/views/ draws it. The page tests are in site/src/.

It uses Stet's look, icons, avatar, data_table, sortable, undo, dialog, toasts, tabs, menus,
tooltips, shortcuts and MultiSelect. The queue isn't a sortable list or a data table, because its
order comes from the rules and mustn't be dragged or sorted. The shortcuts' help sheet is left out,
since their palette already shows each key. So are panes, since dragging a divider would move the
tiles, and a phone shows only one side at a time.
