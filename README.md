# Who Speaks Next

This page keeps the queue of speakers for whoever is chairing a discussion. It puts new voices
first, allows brief direct replies, and says who will fit before time runs out. At the end, it gives
each person's speaking time and who was never reached. There's no server, and nothing leaves the
browser.

## Running it

It's written in Stet, whose pages are experimental, and it has only been tried in Chromium.

    stet run --watch    # serves it on port 8080 (needs Node 22.15 or later)
    stet test           # runs the tests, some of them in Chromium
    stet prove          # proves the claims
    stet release        # writes the site to site/dist, which works in any folder

## Chairing a meeting

Paste in the names, add any topics and press **Open the floor**, or press **Try a sample meeting**.

- **Tap a name** when a hand rises with a new point, again when that person starts talking, and once
  more when they stop. You can start anyone in the queue, and nobody is stopped at their allowance,
  though their timer turns red.
- **Reply** and **Procedure** raise a direct reply and a procedural question, and the bookmark
  raises a point for another topic. Pressing one that's already on lowers that hand.
- **Next** ends the turn and starts whoever is first, or else offers the next topic.
- **The tabs** change the topic, and **Settings** changes the people, the topics and the time.
- **Undo** takes back the tap that's named beside it.
- **The projector button** opens a display for the room, in another tab of the same browser.
- **End meeting** shows the report, which you can copy or download.
- **The keys** are N for Next, F to finish, P to pause, Ctrl+Z to undo, and / to find a name, as in
  "ana reply". On the timeline, the arrows go from turn to turn.

The page and its rules use these words:

- A reply is **held** when it has to wait because the limit on replies has been reached. The limit
  is two unless you change it.
- A reply is **cut off** when another point has begun since its hand rose.
- A **pair** are two people who have been making all the points and replies between them.
- A hand is **parked** if it's on a later topic than the current one, and **left behind** if it's on
  an earlier one.

## A short meeting

Paste `Ana, Bo, Cy, Di` into People, add the topics `Rent` and `Roof`, and press **Open the floor**.
Then make these taps, at any pace.

| Tap | Speaking | The list of hands | Next reads |
|-|-|-|-|
| Ana | The floor is open | Ana (New point · new voice) | Next: Ana |
| Next | Ana | | Nobody is waiting |
| Cy | Ana | Cy (New point · new voice) | Next: Cy |
| Reply, under Bo | Ana | Bo (Direct reply), Cy (New point · new voice) | Next: Bo |
| Next | Bo | Cy (New point · new voice) | Next: Cy |
| Reply, under Ana | Bo | Ana (Direct reply), Cy (New point · new voice) | Next: Ana |
| Next | Ana | Cy (New point · new voice) | Next: Cy |
| Reply, under Bo | Ana | Cy (New point · new voice), Bo (Reply held · will be a point) | Next: Cy |
| Next | Cy | Bo (Reply cut off · now a point) | Next: Bo |
| Di | Cy | Di (New point · new voice), Bo (Reply cut off · now a point) | Next: Di |
| The Roof tab | Cy | Left on Rent: Bo (Reply), Di (New point) | Nobody on this topic |
| Bring here | Cy | Di (New point · new voice), Bo (Reply cut off · now a point) | Next: Di |

Bo's second reply waits because Ana's point has had its two, and Di passes him because she hasn't
spoken. Press **End meeting**. The report says that 3 of 4 voices were heard, that Di was never
reached, and that Bo had more to say.

## The rules, which are proved

### The queue

1. Procedural questions go first, then direct replies, and then new points. Questions and direct
   replies go in the order raised.
2. Among new points, someone who hasn't spoken goes before someone who has, and ties go to the
   earlier hand. Only a point or a direct reply counts as having spoken.
3. Once a point has had the limit of replies, further ones are held behind the other hands. Only
   another point restarts this count, on whichever topic it's made.
4. Once a pair have made the limit of replies, any reply of theirs is held behind a third person's
   hand in the queue. Only a third person's point or reply restarts their count, on whichever topic
   it's made.
5. A cut-off reply waits among the new points, and is a point in every count. If rule 4 holds it for
   a third person, the pair's own points may pass it too.
6. The reason beside a hand is the one that will be true when its turn comes, except that a reply
   reads "held", and not "cut off", until the point in front of it has begun.
7. Next offers the first hand, even a held one. It offers the next topic instead if the queue is
   empty and a hand is parked, if rule 4 holds the first hand and a third person's is parked, or if
   the topic's time is up and no question is waiting. On the last topic, it never does.

### Hands and topics

8. A person can have one hand of each kind up on a topic. It stays up, as early as it was, until it
   gets its turn or you lower it.
9. Each name has its own five seconds, from the tap on it that raised its hand. Within them, Reply,
   Procedure or the bookmark marks that hand, once, and doesn't add another. If the topic has
   changed, Reply or Procedure brings it along. The hand keeps the moment that it rose, and so
   answers the point that was then latest.
10. Pressing Reply renews a cut-off reply. It stays as early as it was, but answers the latest
    point.
11. Every hand is listed once, as queued, parked or left behind. Parked hands follow the queue,
    topic by topic, under the same rules. Those left behind are in the agenda's order and then the
    order raised, and can't be started or forecast.
12. Changing the topic starts and stops nobody, and only procedural questions come along.
13. **Bring here** moves the hands left on one earlier topic to the current one, and changes nothing
    else. A hand stays behind if its person already has one of that kind here.
14. Settings can't remove a person or a topic that has a hand or a turn. If the current topic is
    removed, the meeting goes to the first that followed it and is still listed, or else the last.
15. Undo restores the whole meeting, and so the exact queue, as if the tap had never happened. It
    has room for 500 taps that changed something, and Redo brings them back until you make another.

### Time

16. The clock starts with a speaker, and counts only while it runs. Each second counts to the topic
    that's current, and each turn is recorded once, from the tap that starts it to the one that ends
    it.
17. A meeting is timed if any topic has minutes. The blank ones then share what's left equally, in
    whole minutes rounded down, and get at least one each. Minutes never change the order of hands.
18. The current topic has its minutes, less what it has used, plus whatever the earlier topics have
    saved in total, if anything. No topic runs past the meeting's end, and the last always runs to
    it.
19. The forecast expects a turn to take the average of today's turns of its kind, with the allowance
    counted as two of them. The turns follow the speaker's without a gap, and a hand fits if it
    would end in time. "All would, at 1:00 a point" gives the longest such length in steps of five
    seconds, if 20 seconds would do.
20. In a timed meeting, a point or a reply has to fit its own topic, and a question only the
    meeting. Each later topic is expected to use its own unused minutes. It begins when the one
    before it ends or, if later, once the speaker and any questions should be done.

### Afterwards

21. The report gives everyone's speaking time, questions included. "Never reached" means that
    someone still had a hand up, on any topic, and hadn't spoken.
22. It gives each topic's time in the agenda's order, and then any removed topic that used some.
    These add up to the clock.
23. The next meeting's form has this one's people, topics, minutes and settings, except that it may
    leave out a topic called "Open discussion", as described below.

### Where the proofs stop

The proofs are about the answers that the rules give, and not about what the page draws or saves.
Nor do they show that an answer always comes, without a crash or a hang. The rules for the queue
are stated in [fairness.stet](site/src/rules/fairness.stet), and those for the taps in
[effects.stet](site/src/rules/effects.stet), apart from the code that keeps them.

- Some proofs suppose that a meeting's records agree with each other. That's proved of a new meeting
  and after every tap, but a saved one is trusted once its settings are in range, its hands are
  numbered in order and its questions are on the current topic, which is checked as it's opened.
- Rules 11 and 22 suppose that no topic is listed twice, which is only tested.
- A run of undos is only tested once the 500 have filled up. Undo and Redo aren't taps here, so they
  can change a finished turn, the clock and a topic's time.

## What's only tested

Tests check that each control makes the right tap, and that the page draws, copies and downloads
what the rules give. That includes "Replies: 2 of 2", the waits, the time to spare, the report's
shares, and the short meeting above. They also check that a question leaves the whole order of
points and replies as it was, and everything that follows.

**The list of hands.** Its heading counts all queued and parked hands, and says "The rest will fit"
if any are left behind. In a timed meeting, the words beside it are about this topic's queue, and
each topic has its own "Time runs out" line. While a hand is up anywhere, the words for an empty
queue speak of this topic alone. A hand that can't be brought says why, and Reply is off while that
person's reply is cut off.

**The timeline.** It marks where the current and later topics end, and no two turns overlap. A turn
stops at its topic's end, and one that won't fit isn't drawn, except on the last topic. A topic
that's over keeps its mark where its time ran out.

**Names.** People and topics are known by their names, whatever the capitals and spacing, so
namesakes need an initial. After /, a whole name comes first. Accents needn't be typed, but they
tell Zoë from Zoe. Enter raises that hand, renews it if it's cut off, or else starts it, and the row
below lowers a reply.

**The forms.** A topic or a meeting takes 1 to 1,440 minutes, the limit 1 to 9 replies, and an
allowance 5 to 3,600 seconds. A mistyped number stays in its field, and stops the form. Blank topics
show their shares. Topics that total more than the meeting get a warning, but are accepted. Minutes
follow a topic that's reordered. One that's removed and added again has the time that it used, and
no minutes, and removed ones are reported in the order first taken up.

**The next form.** A meeting with no topics is on "Open discussion", which the next form leaves out,
with any minutes, unless you typed it. The sample never replaces your names.

**Saving.** The meeting and its clock outlast a reload, but Undo doesn't go back past one, or past
another tab's change. An open form takes in another tab's changes and keeps its own. Older saves
open, and one from before topics had minutes counts all its time to its current topic. If a save
can't be read, the first screen says so.

**What stays in view.** A laptop keeps the time left, the speaker, Next and Undo in view, and a
phone keeps the meeting's and the topic's time left, and Undo. Settings keeps Save and Cancel.
Undo's words can be read from 320 pixels wide, with a name or a topic of more than 28 characters
shortened.

## Limits that a chair could trip on

- The forecast leaves no room for replies yet to be raised, or for gaps between turns.
- A forgotten Finish skews the forecast, and a turn of no length counts as having spoken.
- A held reply that Next will pass over is still forecast, on the room's display too.
- A topic that's entered twice is listed once, without a warning.
- Five very long names can overflow the room's display.
- An open form that has added a topic puts back the agenda's order if another tab has changed it.
- "Open discussion" reaches the next meeting's form once a topic has been added beside it.
- Undoing Pause or End meeting charges the time since.
- Putting the device's clock back takes time off the meeting, its topics and the speaker. The
  seconds that it repeats count to the topics that they did before, until the meeting next moves.

## The code

- site/src/rules/ has the rules, with no vars or views. Start at meeting.stet and meeting/taps.stet.
- site/src/state.stet holds and saves the meeting, site/src/views/ draws it, and
  site/src/words.stet has its words for times and reasons.
- site/src/page_tests/ has the tests that open the page, by subject, with their shared helpers/.
- `slow/plant_mistakes.py` plants each mistake that's listed in slow/ in a copy of the project, and
  fails unless a proof or a test catches it. It takes about twenty minutes, so the gate leaves it.
- package.stet lets the page reach no site but its own, which is checked as it runs.

It uses Stet's look, icons, avatar, data_table, sortable, undo, dialog, toasts, tabs, menus,
tooltips, shortcuts and MultiSelect. The queue and the report's topics aren't sortable lists or data
tables, because their order comes from the rules. The palette is a Combobox in a dialog, because the
shortcuts' own can't put Cy before Lucy, and it shows each key, so their help sheet is left out. So
are panes, since dragging a divider would move the tiles, and a phone shows one side at a time.
