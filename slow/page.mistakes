The queue takes in parked hands | state.stet | parking.tests
- queue = @meeting?.queue()
+ queue = @meeting?.places_ahead()

The forecast leaves out parked hands | state.stet | parking.tests
- forecast(it, @places_ahead, @elapsed)
+ forecast(it, @places_ahead[..@queue.size], @elapsed)

The forecast ignores the clock | state.stet | fitting.tests
- @places_ahead, @elapsed)
+ @places_ahead, 0)

Undo isn't saved | state.stet | timing.tests
-   @session.undo()
+   @session.undo(); if @can_redo { return }

Redo isn't saved | state.stet | timing.tests
-   @session.redo()
+   @session.redo(); if @can_undo { return }

A new meeting forgets changes to the settings | state.stet | reporting.tests
- and not is_sample(ended) {
+ and not is_sample(ended) and not ended.is_over {

Next calls the earliest hand | state.stet | chairing.tests
- @meeting?.next_tap(@is_topic_time_up)
+ @meeting?.floor.hands.first().map(it => Tap.call(it))

Next offers a parked hand | state.stet | parking.tests
- @meeting?.next_tap(@is_topic_time_up)
+ @places_ahead.first().map(it => Tap.call(it.turn.hand))

The count of replies is this topic's alone | views/speaker.stet | parking.tests
- meeting.floor.turns()
+ meeting.floor.turns().filter(it => it.hand.topic == meeting.floor.topic)

The speaker's card ignores the chair's limit | views/speaker.stet | chairing.tests
- of {meeting.plan.reply_limit}
+ of 2

A cut-off reply gets a reply's allowance | views/speaker.stet | chairing.tests
- @speech?.turn.kind else
+ @speech?.turn.hand.kind else

N calls the earliest hand | views/keyboard.stet | keys.tests
- state.next_tap
+ meeting.floor.hands.first().map(it => Tap.call(it))

The key for Redo undoes | views/keyboard.stet | keys.tests
- :redo => state.redo()
+ :redo => state.undo()

The palette stays on the first topic | views/keyboard.stet | keys.tests
- Tap.toggle(person, kind, floor.topic)
+ Tap.toggle(person, kind, state.meeting?.plan.topics.first() else floor.topic)

The palette lowers a hand that it should call | views/keyboard.stet | keys.tests
- (:call(hand),
+ (:lower(hand),

A tile shows its person's last place | views/people.stet | questions.tests
- state.queue.find_where(
+ state.queue.find_last_where(

A bookmark is lit by any hand | views/people.stet | parking.tests
- hand.person == person and hand.topic != floor.topic
+ hand.person == person

The bookmark's menu ticks the wrong topic | views/people.stet | parking.tests
- floor.find_hand(person, :point, topic)
+ floor.find_hand(person, :point, floor.topic)

A parked hand can be started | views/queue_list.stet | parking.tests
- disabled={position is none}
+ disabled={false}

The queue's places are numbered from 0 | views/queue_list.stet | chairing.tests
- { i + 1 }
+ { i }

A turn that's cut short is said to fit | views/queue_list.stet | fitting.tests
- slot.fit == :fits)
+ slot.fit != :too_late)

The wrong rows are dimmed | views/queue_list.stet | fitting.tests
- it.fit != :fits
+ it.fit == :too_late

The room's queue has parked hands | views/room.stet | wiring.tests
- min(state.queue.size, names_shown)
+ names_shown

The room shows the first topic | views/room.stet | wiring.tests
- <h1>{meeting.floor.topic}
+ <h1>{meeting.plan.topics[0]}

The room's waits are from the meeting's start | views/room.stet | wiring.tests
- wait_for(slot, state.elapsed)
+ wait_for(slot, 0)

The settings keep the old limit | views/settings.stet | setting_up.tests
- state.tap(:replan(@plan))
+ @plan.reply_limit = meeting.plan.reply_limit; state.tap(:replan(@plan))

A reply's allowance is typed into a point's | views/plan_form.stet | chairing.tests
- @plan.reply_seconds = value
+ @plan.point_seconds = value

A name can be listed twice | views/plan_form.stet | setting_up.tests
- distinct_names(value.map(option => option.value))
+ value.map(option => option.value)

Reply never looks pressed | views/people.stet | chairing.tests
- floor.find_hand(person, kind, floor.topic)
+ floor.find_hand(person, :point, floor.topic)

A tab counts every topic's hands | views/topics.stet | parking.tests
- hands.count(hand => hand.topic == topic)
+ hands.size

The report's timeline runs to the deadline | views/timeline.stet | reporting.tests
- { max(@end, 1) }
+ { @deadline }

Those who never asked are listed as never reached | views/report.stet | reporting.tests
- it.outcome == :never_reached
+ it.outcome != :spoke

The report doesn't say what was parked | views/report.stet | reporting.tests
- <Waiting people={@unreached} hands={meeting.floor.hands}/>
+ <Waiting people={@unreached} hands={state.queue.map(it => it.turn.hand)}/>

A parked hand isn't more to say | views/report.stet | reporting.tests
- hand => hand.person == person)
+ hand => hand.person == person and hand.topic == meeting.floor.topic)

The report ignores the meeting's length | views/report.stet | reporting.tests
- {meeting.plan.minutes} min
+ 40 min

The copy lists the shortest time first | minutes.stet | reporting.tests
- it => -it.seconds
+ it => it.seconds

Undo names the last speaker, and not the new one | rules/captions.stet | rules/session.tests
- if after.speaker is some(speaker) {
+ if before.speaker is none and after.speaker is some(speaker) {

Undo calls a pause a start | rules/captions.stet | rules/session.tests
- "Paused the clock"
+ "Started the clock"

Another tab's change leaves Undo on | state.stet | mishaps.tests
- fn load() { @session = Session(@saved.value.meeting) }
+ fn load() { @session.advance(Version { meeting: @saved.value.meeting }) }

Everyone is said to fit, though a parked hand won't | views/queue_list.stet | fitting.tests
- slots={state.slots}
+ slots={state.slots[..state.queue.size].list()}

Reply raises its hand on the first topic | views/people.stet | wiring.tests
- :toggle(person, kind, floor.topic)
+ :toggle(person, kind, state.meeting?.plan.topics.first() else floor.topic)

Pause also ends the turn | views/top_bar.stet | timing.tests
- state.tap(meeting.clock_tap())
+ state.tap(meeting.clock_tap()); state.tap(:finish)

Next takes two Undos | views/speaker.stet | room.tests
- { state.click(event, tap) }
+ { state.click(event, :finish); state.click(event, tap) }

P never starts the clock | views/keyboard.stet | keys.tests
- meeting.clock_tap()
+ :stop_clock

A cut-off reply is drawn as a reply | views/timeline.stet | chairing.tests
- kind-{@turn.kind.name}
+ kind-{@turn.hand.kind.name}

The copy has no title | views/report_buttons.stet | reporting.tests
- copy_report(meeting.plan.heading(),
+ copy_report("Today's discussion",

The download leaves out those who never asked | views/report_buttons.stet | questions.tests
- as_spreadsheet(state.tallies)
+ as_spreadsheet(state.tallies.filter(it => it.outcome != :silent))

A real meeting of twenty is erased without asking | sample.stet | reporting.tests
- is_sample(meeting) and meeting.plan.people == example.people
+ meeting.plan.people.size == example.people.size

N never moves to the next topic | views/keyboard.stet | moving_on.tests
- state.next_tap
+ meeting.queue().first().map(it => Tap.call(it.turn.hand))

A cut-off reply's button stays on | views/people.stet | renewing.tests
- and not floor.has_cut_off(hand)
+ and (not floor.has_cut_off(hand) or kind == :reply)

The palette starts a reply that it should renew | views/keyboard.stet | renewing.tests
- [(toggle, "renew the hand"), start]
+ [start, (toggle, "renew the hand")]

Hands that are left behind aren't counted | views/queue_list.stet | left_behind.tests
- left={state.left_behind.size}
+ left={0}

A hand is listed under every earlier topic | views/queue_list.stet | left_behind.tests
- hand => hand.topic == topic
+ hand => hand.topic <= topic

Only this topic's hands count as being up | state.stet | left_behind.tests
- not it.floor.hands.is_empty()
+ not it.queue().is_empty()

Timed: Next ignores the topic's time | state.stet | moving_on.tests
- is_time_up(it, @elapsed)
+ is_time_up(it, 0)

Timed: the marks ignore the clock | state.stet | timeline.tests
- timetable(it, @elapsed)
+ timetable(it, 0)

Timed: the margin is the last topic's | views/queue_list.stet | fitting_topics.tests
- state.periods.first()
+ state.periods.last()

Timed: an untimed meeting runs out on every topic | views/queue_list.stet | fitting_topics.tests
- or not @is_timed
+ or (not @is_timed and @is_timed)

Timed: the form warns of a total that's just right | views/agenda_field.stet | giving_minutes.tests
- @total > @plan.minutes
+ @total >= @plan.minutes

Timed: open settings don't show another tab's minutes | views/number_field.stet | giving_minutes.tests
- @draft = Draft.of(number)
+ @draft = Draft.of(@draft.value())

Bring: every button brings the first topic's hands | views/queue_list.stet | bringing.tests
- :bring(topic)
+ :bring(meeting.plan.topics[0])

Bring: the button is on with nothing to bring | views/queue_list.stet | bringing.tests
- disabled={not meeting.can_bring(topic)}
+ disabled={false}

Settings: Save scrolls out of view | ../style.css | laptop.tests
- position: sticky; bottom: 0;
+ bottom: 0;

Settings: the buttons cover the field that has the focus | ../style.css | laptop.tests
- scroll-padding-bottom: 8rem
+ scroll-padding-bottom: 0

Undo's words are squeezed on a narrow phone | views/top_bar.css | undo_in_view.tests
- .caption { flex-basis: 100% }
+ .caption { flex-basis: 0 }

Undo's bar covers the last name | views/chair.css | undo_in_view.tests
- 0.5rem 8.5rem
+ 0.5rem 4.5rem

A mistyped number doesn't stop the form | views/number_field.stet | mistyping.tests
- if @is_right { "" }
+ if @is_right or may_be_blank { "" }

The palette prefers a name with one more accent | views/palette.stet | views/palette.tests
- closeness(entry, spelled, spelling_of)
+ closeness(entry, spelled, spelling_of) == :inside_label
