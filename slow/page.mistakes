The queue takes in parked hands | state.stet | page_tests/parked_hands.tests
- queue = @meeting?.queue()
+ queue = @meeting?.places_ahead()

The forecast leaves out parked hands | state.stet | page_tests/parked_hands.tests
- forecast(it, @places_ahead, @elapsed)
+ forecast(it, @places_ahead[..@queue.size], @elapsed)

The forecast ignores the clock | state.stet | page_tests/forecast_untimed.tests
- @places_ahead, @elapsed)
+ @places_ahead, 0)

Undo isn't saved | state.stet | page_tests/undo.tests
-   @session.undo()
+   @session.undo(); if @can_redo { return }

Redo isn't saved | state.stet | page_tests/undo.tests
-   @session.redo()
+   @session.redo(); if @can_undo { return }

A new meeting forgets changes to the settings | state.stet | page_tests/next_form.tests
- and not is_sample(ended) {
+ and not is_sample(ended) and not ended.is_over {

Next calls the earliest hand | state.stet | page_tests/reply_limits.tests
- next.next_tap(it, @is_topic_time_up)
+ it.floor.hands.first().map(hand => Tap.call(hand))

Next offers a parked hand | state.stet | page_tests/parked_hands.tests
- next.next_tap(it, @is_topic_time_up)
+ it.places_ahead().first().map(place => Tap.call(place.turn.hand))

The count of replies is this topic's alone | views/speaker.stet | page_tests/reply_limits.tests
- meeting.floor.turns()
+ meeting.floor.turns().filter(it => it.hand.topic == meeting.floor.topic)

The speaker's card ignores the chair's limit | views/speaker.stet | page_tests/reply_limits.tests
- of {meeting.plan.reply_limit}
+ of 2

A cut-off reply gets a reply's allowance | views/speaker.stet | page_tests/reply_limits.tests
- @speech?.turn.kind else
+ @speech?.turn.hand.kind else

N calls the earliest hand | views/keyboard.stet | page_tests/keys.tests
- state.next_tap
+ meeting.floor.hands.first().map(it => Tap.call(it))

The key for Redo undoes | views/keyboard.stet | page_tests/keys.tests
- :redo => state.redo()
+ :redo => state.undo()

The palette stays on the first topic | views/keyboard.stet | page_tests/palette.tests
- Tap.toggle(person, kind, floor.topic)
+ Tap.toggle(person, kind, state.meeting?.plan.topics.first() else floor.topic)

The palette lowers a hand that it should call | views/keyboard.stet | page_tests/palette.tests
- (:call(hand),
+ (:lower(hand),

A tile shows its person's last place | views/people.stet | page_tests/questions.tests
- state.queue.find_where(
+ state.queue.find_last_where(

A bookmark is lit by any hand | views/people.stet | page_tests/parked_hands.tests
- hand.person == person and hand.topic != floor.topic
+ hand.person == person

The bookmark's menu ticks the wrong topic | views/people.stet | page_tests/parked_hands.tests
- floor.find_hand(person, :point, topic)
+ floor.find_hand(person, :point, floor.topic)

A parked hand can be started | views/queue_list.stet | page_tests/parked_hands.tests
- disabled={row is not :queued(_, _)}
+ disabled={false}

The queue's places are numbered from 0 | rules/hand_list.stet | page_tests/queue.tests
- own[i], i + 1)
+ own[i], i)

A turn that's cut short is said to fit | rules/hand_list.stet | page_tests/forecast_untimed.tests
- slot.fit == :fits)
+ slot.fit != :too_late)

The wrong rows are dimmed | rules/hand_list.stet | page_tests/forecast_untimed.tests
- and slot.fit != :fits
+ and slot.fit == :too_late

The room's queue has parked hands | views/room.stet | page_tests/wiring.tests
- min(state.queue.size, names_shown)
+ names_shown

The room shows the first topic | views/room.stet | page_tests/wiring.tests
- <h1>{meeting.floor.topic}
+ <h1>{meeting.plan.topics[0]}

The room's waits are from the meeting's start | views/room.stet | page_tests/wiring.tests
- wait_for(slot, state.elapsed)
+ wait_for(slot, 0)

The settings keep the old limit | views/settings.stet | page_tests/reply_limits.tests
- state.tap(:replan(@plan))
+ @plan.reply_limit = meeting.plan.reply_limit; state.tap(:replan(@plan))

A reply's allowance is typed into a point's | views/plan_form.stet | page_tests/reply_limits.tests
- @plan.reply_seconds = value
+ @plan.point_seconds = value

A name can be listed twice | views/plan_form.stet | page_tests/first_screen.tests
- distinct_names(value.map(option => option.value))
+ value.map(option => option.value)

Reply never looks pressed | views/people.stet | page_tests/marking.tests
- floor.find_hand(person, kind, floor.topic)
+ floor.find_hand(person, :point, floor.topic)

A tab counts every topic's hands | views/topics.stet | page_tests/parked_hands.tests
- hands.count(hand => hand.topic == topic)
+ hands.size

The report's timeline runs to the deadline | views/timeline.stet | page_tests/report.tests
- { max(@end, 1) }
+ { @deadline }

Those who never asked are listed as never reached | views/report.stet | page_tests/report.tests
- it.outcome == :never_reached
+ it.outcome != :spoke

The report doesn't say what was parked | views/report.stet | page_tests/report.tests
- <Waiting people={@unreached} hands={meeting.floor.hands}/>
+ <Waiting people={@unreached} hands={state.queue.map(it => it.turn.hand)}/>

A parked hand isn't more to say | views/report.stet | page_tests/report.tests
- hand => hand.person == person)
+ hand => hand.person == person and hand.topic == meeting.floor.topic)

The report ignores the meeting's length | views/report.stet | page_tests/next_form.tests
- {meeting.plan.minutes} min
+ 40 min

The copy lists the shortest time first | report_export.stet | page_tests/report.tests
- it => -it.seconds
+ it => it.seconds

Undo names the last speaker, and not the new one | rules/captions.stet | rules/session.tests
- if after.speaker is some(speaker) {
+ if before.speaker is none and after.speaker is some(speaker) {

Undo calls a pause a start | rules/captions.stet | rules/session.tests
- "Paused the clock"
+ "Started the clock"

Another tab's change leaves Undo on | state.stet | page_tests/two_tabs.tests
- fn load() { @session = Session(@saved.value.meeting) }
+ fn load() { @session.advance(Version { meeting: @saved.value.meeting }) }

Everyone is said to fit, though a parked hand won't | views/queue_list.stet | page_tests/forecast_untimed.tests
- outlook(meeting, state.slots,
+ outlook(meeting, state.slots[..state.queue.size],

Reply raises its hand on the first topic | views/people.stet | page_tests/wiring.tests
- :toggle(person, kind, floor.topic)
+ :toggle(person, kind, state.meeting?.plan.topics.first() else floor.topic)

Pause also ends the turn | views/top_bar.stet | page_tests/meeting_clock.tests
- state.tap(meeting.clock_tap())
+ state.tap(meeting.clock_tap()); state.tap(:finish)

Next takes two Undos | views/speaker.stet | page_tests/room.tests
- { state.click(event, tap) }
+ { state.click(event, :finish); state.click(event, tap) }

P never starts the clock | views/keyboard.stet | page_tests/keys.tests
- meeting.clock_tap()
+ :stop_clock

A cut-off reply is drawn as a reply | views/timeline.stet | page_tests/reply_limits.tests
- kind-{@turn.kind.name}
+ kind-{@turn.hand.kind.name}

The copy has no title | views/report_buttons.stet | page_tests/report.tests
- copy_report(meeting.plan.heading(),
+ copy_report("Today's discussion",

The download leaves out those who never asked | views/report_buttons.stet | page_tests/questions.tests
- as_spreadsheet(state.tallies)
+ as_spreadsheet(state.tallies.filter(it => it.outcome != :silent))

A real meeting of twenty is erased without asking | sample.stet | page_tests/report.tests
- is_sample(meeting) and meeting.plan.people == example.people
+ meeting.plan.people.size == example.people.size

N never moves to the next topic | views/keyboard.stet | page_tests/next_topic.tests
- state.next_tap
+ meeting.queue().first().map(it => Tap.call(it.turn.hand))

A cut-off reply's button stays on | views/people.stet | page_tests/renewing.tests
- and not hand.is_cut_off(floor.turns())
+ and (not hand.is_cut_off(floor.turns()) or kind == :reply)

The palette starts a reply that it should renew | views/keyboard.stet | page_tests/renewing.tests
- [(toggle, "renew the hand"), start]
+ [start, (toggle, "renew the hand")]

Hands that are left behind aren't counted | rules/hand_list.stet | page_tests/left_behind.tests
- left_behind: left_behind.size
+ left_behind: left_behind[..0].size

A hand is listed under every earlier topic | rules/hand_list.stet | page_tests/left_behind.tests
- hand => hand.topic == topic
+ hand => hand.topic <= topic

Only this topic's hands count as being up | state.stet | page_tests/left_behind.tests
- not it.floor.hands.is_empty()
+ not it.queue().is_empty()

Timed: Next ignores the topic's time | state.stet | page_tests/next_topic.tests
- is_time_up(it, @elapsed)
+ is_time_up(it, 0)

Timed: the marks ignore the clock | state.stet | page_tests/timeline.tests
- timetable(it, @elapsed)
+ timetable(it, 0)

Timed: the margin is the last topic's | rules/hand_list.stet | page_tests/forecast_timed.tests
- periods.first()
+ periods.last()

Timed: an untimed meeting runs out on every topic | rules/hand_list.stet | page_tests/forecast_timed.tests
- slots_within(period, slots).first_where(
+ slots_within(period, own).first_where(

Timed: the form warns of a total that's just right | views/agenda_field.stet | page_tests/agenda_minutes.tests
- @total > @plan.minutes
+ @total >= @plan.minutes

Timed: open settings don't show another tab's minutes | views/number_field.stet | page_tests/two_tabs.tests
- @draft = Draft.of(number)
+ @draft = Draft.of(@draft.value())

Bring: every button brings the first topic's hands | views/queue_list.stet | page_tests/bring_here.tests
- :bring(group.topic)
+ :bring(meeting.plan.topics[0])

Bring: the button is on with nothing to bring | views/queue_list.stet | page_tests/bring_here.tests
- disabled={not group.can_bring}
+ disabled={false}

Settings: Save scrolls out of view | ../style.css | page_tests/layout_laptop.tests
- position: sticky; bottom: 0;
+ bottom: 0;

Settings: the buttons cover the field that has the focus | ../style.css | page_tests/layout_laptop.tests
- scroll-padding-bottom: 8rem
+ scroll-padding-bottom: 0

Undo's words are squeezed on a narrow phone | views/top_bar.css | page_tests/layout_undo.tests
- .caption { flex-basis: 100% }
+ .caption { flex-basis: 0 }

Undo's bar covers the last name | views/chair.css | page_tests/layout_undo.tests
- 0.5rem 8.5rem
+ 0.5rem 4.5rem

A mistyped number doesn't stop the form | views/number_field.stet | page_tests/number_fields.tests
- if @is_right { "" }
+ if @is_right or may_be_blank { "" }

The palette prefers a name with one more accent | views/palette.stet | views/palette.tests
- closeness(entry, spelled, spelling_of)
+ closeness(entry, spelled, spelling_of) == :inside_label
