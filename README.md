# Who Speaks Next

A discussion queue for whoever is chairing. It puts new voices first, allows brief direct replies,
and says who will fit before time runs out. There's no server, and nothing leaves the browser.

It's written in Stet, whose pages are experimental. It has only been tried in Chromium.

    stet run --watch    # serves it on port 8080 (needs Node 22.15 or later)
    stet test           # runs the tests, some of them in Chromium
    stet prove          # proves the claims
    stet release        # writes the site to site/dist, which works in any folder

## Using it

Paste in the names and open the floor, or press **Try a sample meeting**.

- **Tap a name** when a hand rises, again when they start talking, and once more when they stop.
  **Next** starts whoever is first and ends the turn before, or offers the next topic (rules 7
  and 13).
- **Reply** and **Procedure** raise those kinds of hand, and the bookmark parks a point for another
  topic. Just after a tap on that name, they mark its hand instead (rule 6). Pressing one that's
  already on lowers that hand. Reply goes off once a point begins, and then renews it (rule 8).
- **The tabs** move the meeting to another topic. **Settings** adds people, topics or time, and
  gives each topic its minutes (rule 10).
- **Bring here,** beside a heading such as "Left on Rent", brings those hands into this topic's
  queue (rule 14).
- **Undo** takes back the tap that's named beside or just above it. Those words are all in view in
  any window from 320 pixels wide, but a name or a topic of more than 28 characters is shortened.
- **The projector button** opens a display for the room, in another tab of the same browser.
- **End meeting** shows each person's speaking time and who was never reached, to copy or download.
  The page and the copy also have each topic's time.
- **Keys:** N is next, F is finish, P is pause, Ctrl+Z is undo, and / finds a name. On the timeline,
  the arrows go from turn to turn.
- **Typing a whole name** after / offers that person first, whatever the capitals and spacing.
  Accents needn't be typed, but they tell Zoë from Zoe.
- **Typing "ana reply"** after / raises her reply, or renews it if it's been cut off. While it's on,
  Enter starts it, as for any other hand, and the row below lowers it.

In a laptop's window, the names and the queue each scroll by themselves, so the time left, the
speaker, Next and Undo stay in view. A phone keeps the time left, the topic's too, and Undo in view.
Settings keeps Save and Cancel in view while its fields scroll.

On both forms, a field keeps what was typed while topics and people are added, removed or moved, and
the form is refused while a number is wrong.

The meeting and its clock outlast a reload. Undo goes back 500 taps, but not past a reload or a
change made in another tab. A form that's open takes in another tab's changes, and keeps its own.
The sample never replaces the names on the first screen. If a saved meeting can't be read, the first
screen says so.

## Limits that a chair could trip on

- The forecast leaves no room for replies yet to be raised, or for gaps between turns.
- A forgotten Finish skews the forecast, and a turn of no length counts as having spoken.
- A held reply that Next will pass over is still forecast, on the room's display too.
- A topic that's entered twice is listed once, without a warning.
- Five very long names can overflow the room's display.
- An open form that has added a topic puts back the agenda's order if another tab has changed it.
- "Open discussion" reaches the next meeting's form once a topic has been added beside it.

## The rules

1. **Procedural questions** go first, then **direct replies**, then **new points**.
2. **Among new points, someone who hasn't spoken goes before someone who has.** Ties go to the
   earlier hand. Only a point or a direct reply counts as having spoken, here and in the report, so
   asking a procedural question never changes the order of anyone's points and replies.
3. **A point gets only so many replies,** two unless you change it. Further ones are held, and once
   another point is made, they wait among the new points. One that's taken as a point is a point in
   every count. Only a point restarts this count, on whichever topic it's made, and "Replies: 2 of
   2" shows it on every tab.
4. **Two people can't exceed the reply limit while others wait.** Only a third person's point or
   reply restarts their count, on whichever topic it's made. A point of their own, a procedural
   question, a change of topic and Bring here don't.
5. **Undoing a tap restores the exact previous queue.** The clock is as if the tap never happened.
6. **Each name has its own five seconds,** from the tap on it that raised its hand, whatever is
   tapped in between. Before they're up, Reply, Procedure or the bookmark marks that hand, if it's
   still up and unmarked. Otherwise they add another. A marked hand keeps the moment that it rose,
   both for its order and for which point a reply answers.
7. **A hand on a later topic is waiting too.** Next reads "Next topic" when the first hand is held
   as "same two people" and a third person has a hand on a later topic, or when the queue is empty
   and anyone has. It moves to the next topic on the agenda, even one with no hands, and starts and
   stops nobody. The held reply can still be started by name. This rule is only for a pair, and
   hands that are left behind don't count for it.
8. **Reply renews a reply that's been cut off** by a point. The hand stays as early as it was, but
   answers the latest point, and is direct or held by the usual limits. Pressing again lowers it,
   and another point cuts it off afresh. A row says "Reply cut off" only once that point has begun.
   Until then Reply lowers it, and among the points it reads "Reply held · will be a point".
9. **Every hand that's up is listed once:** queued, parked or left behind. Those on earlier topics
   come last, however they got there, in the agenda's order and then the order raised. They can be
   lowered or brought (rule 14) but not started, have no waiting time, and change nobody's forecast.
   While a hand is up anywhere, the words for an empty queue speak of this topic alone.
10. **A topic can have whole minutes,** from 1 to 1,440. If all are blank, the meeting is untimed.
    Otherwise the blank ones share equally what's left of the meeting, in whole minutes rounded
    down, at least one each. The form shows those shares, and warns of a total that's more than the
    meeting, but accepts it. Minutes follow a topic that's reordered, and carry into the next form.
11. **Every second on the clock counts to exactly one topic,** the current one, whoever is speaking
    and even while the meeting is untimed. Undoing a move counts the time since to the old topic.
    An older save opens untimed, with all its time counted to its current topic. The report lists
    each topic's time in the agenda's order, and then any removed topic that used some.
12. **The current topic has its minutes, less what it has used, plus any savings.** Those are the
    total minutes of the topics before it on the agenda, less the total they've used, and are never
    negative. No topic runs past the meeting's end, and the last always runs to it.
13. **Once a topic has no time left, Next offers the next one,** even with no hand up, unless it's
    the last. A procedural question still goes first. Nothing moves or stops by itself, anyone can
    be started by name, and minutes never change the order of hands.
14. **Bring here moves the hands left on one earlier topic to the current one,** as one step for
    Undo. Each is exactly as early as it was, a reply answers the same point, and from then on they
    belong to this topic. It starts and stops nobody, and changes neither the current topic nor any
    topic's time. Parked hands can't be brought, and nothing is brought by itself.

The forecast expects a turn to take the average of today's turns of its kind, with the allowance
counted as two of them. It runs through the queue, and then the hands parked for later topics. If
any are left behind, it says how many, and "The rest will fit" in place of "Everyone will fit".

In a timed meeting:

- Each topic is expected to use all its time. The next begins then or, if later, once the speaker
  and any procedural questions should be done. It has its own unused minutes, if any, with rule 12's
  two rules about the meeting's end.
- A point or a reply goes by its own topic's end, and a procedural question by the meeting's. Each
  topic has its own "Time runs out" line.
- The heading counts all queued and parked hands. The words beside it are about this topic's queue.
- The timeline marks where the current and later topics end, and no two turns overlap on it.

Where the brief is silent, these were decided:

- The rules order the queue, but the chair can start anyone, since the page has to record who
  really spoke. Nobody is stopped at their allowance, though their timer turns red.
- While a pair are at their limit, any reply of theirs is held for a third person, even one that's
  been cut off and will be taken as a point. With no third person in the queue, that one waits among
  the pair's points. While a third person waits, one of the pair's points may pass it.
- Someone may have one hand of each kind up, so a question doesn't cost them their place.
- If the topic changes within a name's five seconds, Reply or Procedure brings that hand along.
- Hands that are left on a topic stay there until they're brought, in case the meeting comes back.
- **A hand isn't brought if its person already has one of that kind on this topic,** since nobody
  has two, and only the chair lowers a hand. It stays left behind, its row says why, and the others
  come. To give them the older place, lower the hand that's here and press Bring here again.
- Bringing a hand doesn't mark it or unmark it, so it keeps what's left of its five seconds.
- If the current topic is removed, the meeting goes to the first that followed it and is still
  listed, or else to the last on the new agenda.
- A meeting with no topics is on "Open discussion", which the next meeting's form doesn't list
  unless the chair typed it in or added a topic beside it. Any minutes that it was given are left
  out with it.
- A topic that's removed and added again has the time that it used, but its minutes are blank.
  Removed topics are reported in the order that they were first taken up.
- On the timeline, a turn that's cut short stops at its topic's end, and one that won't fit isn't
  drawn, except on the last topic. A topic that's over keeps its mark where its time ran out.
- Undoing Pause or End meeting charges the time since.
- The meeting goes by the device's clock, and a save that can be read is trusted.
- "Never reached" means that someone had a hand up at the end, parked or not, and hadn't spoken.
- A question's time and turn are in its asker's line of the report. So someone who only asked one
  has speaking time, and is also listed as never reached or, with no hand up, as not having spoken.
- People are known by their names, whatever the capitals and spacing, so namesakes need an initial.
  A person or a topic that has a hand or a turn can't be removed or renamed.

## What's proved

These are proved of the functions that the page calls, with the meeting's own hands, turns and
settings. The queue's rules are stated in [fairness.stet](site/src/rules/fairness.stet) and the
taps' in [effects.stet](site/src/rules/effects.stet), apart from the code that keeps them.

**The queue,** for every place in it, supposing that those in front speak:

- Each hand on the current topic has exactly one place, and a parked hand has none.
- A turn counts as the kind that its hand was up for, except that a reply counts as a point if a
  point has been made since it rose.
- Procedural questions come first, in the order raised.
- Among new points and cut-off replies, someone who has made no point or reply goes before someone
  who has. Ties go to the earlier hand, unless it's a reply from a pair who are at their limit and
  a third person is waiting.
- The reason beside a hand, such as "new voice" or "held", is the one that will be true when its
  turn comes. But the words say "cut off" only if a point has already begun since that reply rose or
  was renewed, and any other reply that waits among the points is called "held".
- Asking a procedural question never changes whether a hand is a new voice, direct or held.
- No new point has more direct replies ahead of it than the chair's limit. Once the latest point has
  had that many, further replies to it are held, behind every hand that isn't. So none goes before
  a new point, until another point has begun and it's taken as a point itself.
- Once two people have made the limit of direct replies with nobody else's point or reply between,
  no reply of theirs goes before a third person's hand of any kind in the queue.
- Both of those counts take in the turns on every topic, wherever a hand rose or was brought from.
- Until one of those limits is reached, a reply to the latest point waits only for questions and
  for earlier replies to it.
- Hands parked for later topics follow, in the agenda's order, and each topic's keep these rules.
- Hands on earlier topics have no place here or in the forecast. They're the ones left behind, in
  the agenda's order and then the order raised.
- Every hand that's up is queued, parked or left behind, exactly once.

**Next:**

- It never offers a pair a direct reply past their limit while a third person has a hand on this
  topic or a later one.
- It offers no point or reply on a topic whose time is up, unless it's the last, and never passes
  over a procedural question.
- It offers the next topic just when rule 7 or 13 says. Otherwise it offers the first hand, even a
  held reply, or nothing if the queue is empty.

**The topics' time:**

- A topic has the minutes that it was given, or else rule 10's share. Minutes never change the order
  of hands.
- No tap gives a second that has passed to another topic. After a move, by a tab, Next or Settings,
  the seconds to come go to the new topic. A topic's time used is the count of its seconds.
- The report lists the agenda's topics in order, and then each removed one that used time, without
  minutes. Every second on the clock is in exactly one line, so the lines add up to the clock.
- The time left is as rule 12 says. It's never more than the meeting has, and others' overruns cost
  a topic its own minutes only where the meeting ends first.

**The taps, and what they record:**

- A tap on a name raises a point, calls that person's first hand or ends their turn. Reply,
  Procedure and the bookmark lower, mark or raise a hand as rule 6 says, five seconds included.
- Once a point has begun since a reply rose, Reply renews it: it stays as early as it was, it
  answers the latest point, and no other hand changes. Until then Reply lowers it.
- Bring here moves each hand on that earlier topic to the current one, unless its person has one of
  that kind there. Nothing else about any hand changes: it's exactly as early, answers the same
  point, and has the same five seconds. Parked hands and those on other topics stay where they are.
- Bringing hands starts and stops nobody, and changes neither the current topic nor any topic's
  time.
- A new hand is later than all that are up, and answers the latest point, even one that's going on.
  It stays up, as early as it was, until it gets its turn or the chair lowers that very hand.
- A hand that's called is recorded once, for its own person, and from that tap to the one that ends
  the turn. No later tap changes a finished speech.
- The clock counts just the time that it runs, and no tap adds to it or takes any off.
- Nobody has two hands of one kind up on a topic.
- Settings that the form accepts are applied, unless they leave out a person or a topic that has a
  hand or a turn. If they leave out the current topic, the meeting goes to the first that followed
  it and is still listed, or else to the last.
- The next meeting's form has this one's people, topics and settings. That it leaves out an "Open
  discussion" which nobody typed is proved only for a meeting whose settings weren't changed.

**Undo:**

- Undo straight after a tap that changed something restores the whole meeting, and so its queue.
  A tap that changed nothing is no step.
- Undoing a run of taps restores the meeting as it was before each, so long as the history didn't
  fill up during the run. It has room for 500 steps.
- After any run of undos, each Redo brings back what an Undo took. A new tap leaves nothing to redo.

**The forecast and the report:**

- Each expected length is the average described above. The first hand starts once the speaker has
  had that long, or now if that's later, and each other starts as the one before it ends. In a timed
  meeting, the topics begin and end as described above, and each one's first hand starts with it.
- A hand is said to fit just when it would end by the meeting's end or, for a point or a reply in a
  timed meeting, by its topic's, which is never later. In an untimed one, it's never said to fit
  when one ahead doesn't.
- The suggested length, as in "All would, at 1:00 a point", is the longest multiple of five seconds
  that lets those hands fit. There's always one if they include a point and 20 seconds would do.
- Everyone has a line in the report. Their time is the sum of their speeches, and they're "never
  reached" just when they have a hand up, on any topic, and have made no point or reply.

**Where the proofs stop:**

- They're about the rules' answers, and not what the page draws or saves. Nor do they show that an
  answer always comes, without a crash or a hang.
- Undo and Redo aren't taps here. They can change a finished speech, the clock and a topic's time.
- Some suppose that the meeting's records agree with each other (`Meeting.is_consistent`). That's
  proved of a new meeting and after every tap, but a saved one is taken on trust.
- Listing each hand and each second once supposes that no topic is on the agenda twice, which is
  only tested.
- All times go by the device's clock. Putting it back takes time off the meeting, its topics and
  the speaker. The seconds that it then repeats count to the topics that they did before, until the
  meeting next moves.

## What's checked as it runs

- A saved meeting isn't opened unless its settings are in range, its hands are numbered in order,
  and no question is parked.
- The page loads from and sends to no site but its own.

## What's only tested

- That each control makes the right tap, and that the page draws, copies and downloads what the
  rules give. [wiring.tests](site/src/page_tests/wiring.tests) compares the two through two long meetings.
- That no two turns overlap on the timeline, and that each second keeps its topic through a reload.
  [timed_meetings.tests](site/src/rules/timed_meetings.tests) checks these, the time left and the
  forecast against a slow model, through moves, pauses, Bring here, Settings, Undo and reloads.
- Which headings have Bring here, and the words beside a hand that it won't bring.
- Which hands the words beside the heading are about, and where "Time runs out" is drawn.
- The figures that are worked out for display: "in 2 min", the time to spare, and the report's
  shares and waits.
- The form's warning, and that minutes follow a topic that's reordered and go with one that's
  removed.
- That a question leaves the whole order of points and replies as it was, on every topic.
- When Reply is on, what the palette offers, the words for an empty queue, and what stays in view.
- That "Replies: 2 of 2" shows the count that the queue goes by.
- That a form keeps a mistyped number, and is refused until it's right.
- A run of undos once the history is full, and Undo's words, and that they can all be read.
- That a name or a topic is listed only once, and that typing a whole name finds that person first.
- Saving, opening older saves, and reporting one that can't be read.
- Sharing between tabs, and telling the sample from a real meeting.

`slow/plant_mistakes.py` checks the checks. It plants each mistake that's listed in slow/ in a copy
of the project, and fails unless a proof or a test catches it. It takes about twenty minutes,
so the gate doesn't run it.

## The code

site/src/rules/ has the rules, with no vars or views. site/src/state.stet holds and saves the
meeting, and site/src/views/ draws it. The page tests are in site/src/page_tests/.

It uses Stet's look, icons, avatar, data_table, sortable, undo, dialog, toasts, tabs, menus,
tooltips, shortcuts and MultiSelect. The queue isn't a sortable list or a data table, because its
order comes from the rules and mustn't be dragged or sorted, and the report's topics are a plain
list for the same reason. The palette is a Combobox in a dialog, because the shortcuts' own can't
put Cy before Lucy. Their help sheet is left out, since the palette already shows each key. So are
panes, since dragging a divider would move the tiles, and a phone shows only one side at a time.
