Every reply is taken as a point | rules/hands.stet | prove
- kind: if @is_cut_off(turns) {
+ kind: if @is_cut_off(turns) or @kind == :reply {

A reply is cut off as soon as it rises | rules/hands.stet | prove
- @points_before < points_made(turns)
+ @points_before <= points_made(turns)

A cut-off reply is never a new voice | rules/order.stet | prove
- if has_spoken(turns, hand.person) {
+ if hand.kind == :reply or has_spoken(turns, hand.person) {

A cut-off reply loses every tie with a point | rules/order.stet | prove
- reply_limit)), hand.number))
+ reply_limit)), Int(hand.kind), hand.number))

A held reply goes before a cut-off one | rules/order.stet | prove
- (Int(standing(hand, hands, turns, reply_limit)),
+ (if standing(hand, hands, turns, reply_limit) == :chain_held and hands.all(it => it.kind == :reply) { 1 } else { Int(standing(hand, hands, turns, reply_limit)) },

A pair's cut-off reply is held for nobody | rules/order.stet | prove
- other.person) < reply_limit)
+ other.person) >= 0)

A pair's cut-off reply is never held | rules/order.stet | prove
- other.person) < reply_limit)
+ other.person) < 0)

Each topic has its own counts of replies | rules/order.stet | prove
- debate_in(turns)
+ debate_in(turns.filter(turn => turn.hand.topic == hand.topic))

A held reply is called cut off too soon | words.stet | prove
- if place.turn.hand.is_cut_off(floor.turns())
+ if place.turn.hand.kind != place.turn.kind

A reason leaves out those in front | rules/queue.stet | prove
- standing(turn.hand, hands[i..], all[..past.size + i], reply_limit)
+ standing(turn.hand, hands[i..], past, reply_limit)

The queue ignores the chair's limit | rules/meeting/lists.stet | prove
- queue(@floor, @plan.reply_limit)
+ queue(@floor, 9)

Earlier topics are forecast too | rules/meeting/lists.stet | prove
- queue_through(@floor, @plan.topics_after(@floor.topic),
+ queue_through(@floor, @plan.topics.filter(it => it != @floor.topic),

A later topic forgets who speaks before it | rules/queue.stet | prove
- past = floor.turns() + places.map(place => place.turn)
+ past = floor.turns()

The forecast doesn't wait for the speaker | rules/forecast.stet | prove
- schedule(timed, floor_free_at(meeting, now),
+ schedule(timed, now,

A cut-off reply is expected to be brief | rules/forecast.stet | prove
- (place, expected_length(place.turn.kind,
+ (place, expected_length(place.turn.hand.kind,

A question has a point's allowance | rules/plan.stet | prove
- if kind == :point {
+ if kind != :reply {

The advice is shorter than it needs to be | rules/forecast.stet | prove
- share - share % 5
+ share - share % 10

The report forgets parked hands | rules/meeting.stet | prove
- tally(person, speeches, @floor.hands)
+ tally(person, speeches, @floor.hands.filter(it => it.topic == @floor.topic))

A reply answers the last finished point | rules/floor.stet | prove
-   points_before = points_made(@turns())
+   points_before = points_made(@finished.map(it => it.turn))

Calling someone drops the speech before | rules/floor.stet | prove
-   @finish(now)
+   @speaker = none

A finished speech goes on | rules/floor.stet | prove
- if @speaker.take() is
+ if @speaker is

A speech is timed from when its hand rose | rules/floor.stet | prove
- max(now - @start, 0)
+ max(now - @turn.hand.raised_at, 0)

Numbers start again when no hand is up | rules/floor.stet | prove
-   @topic = topic
+   @topic = topic; if @hands.is_empty() { @next_number = 0 }

A name has six seconds | rules/marking.stet | prove
- marking_time = 5s
+ marking_time = 6s

A name calls that person's last hand | rules/meeting/taps.stet | prove
- @queue().first_where(
+ @queue().last_where(

Someone who has spoken can be removed | rules/meeting.stet | prove
- @floor.hands + @floor.turns().map(turn => turn.hand)
+ @floor.hands

Each call restarts a running clock | rules/stopwatch.stet | prove
- if not @is_running() { @running_since = now }
+ @running_since = now

Only the last tap can be undone | rules/session.stet | prove
-   @history.record(replace(
+   @history.clear(); @history.record(replace(

Undo goes back only 499 taps | rules/session.stet | prove
- max_steps: 500
+ max_steps: 499

Redo goes forward twice | rules/session.stet | prove
- { @history.redo(edit @current) }
+ { for _ in 0..2 { @history.redo(edit @current) } }

A pair give way to their own parked hand | rules/chains.stet | prove
- hand.person) < limit
+ hand.person) <= limit

Any held reply gives way to a parked hand | rules/next.stet | prove
- if not gives_way {
+ if not gives_way and first.standing != :chain_held {

Next skips a topic that has no hands | rules/next.stet | prove
- else { :move_to(to_come[0])
+ else { :move_to(parked[0].topic)

A renewed reply is still cut off | rules/floor.stet | prove
- @hands[at].points_before = points_made(@turns())
+ @hands[at].points_before = points_made(@finished.map(it => it.turn))

The current topic's hands are left behind too | rules/plan.stet | prove
- @topics[..at].list()
+ @topics[..=at].list()

A removed topic gives way to the first | rules/meeting/taps.stet | prove
- topics[topics.size - 1]
+ topics[0]

Timed: a share is rounded up | rules/plan.stet | prove
- max((@minutes - given) / sharing, 1)
+ max((@minutes - given + sharing - 1) / sharing, 1)

Timed: a second visit forgets the first | rules/visits.stet | prove
- used += end - counted
+ used = end - counted

Timed: a removed topic's time goes to the next | rules/meeting/taps.stet | prove
- @move_to(follower else topics[topics.size - 1], now)
+ @floor.move_to(follower else topics[topics.size - 1])

Timed: an overrun comes off the next topic | rules/topic_time.stet | prove
- + max(saved, 0)
+ + saved

Timed: Next waits a second too long | rules/topic_time.stet | prove
- is some(left) and left <= 0
+ is some(left) and left < 0

Timed: Next passes over a question | rules/next.stet | prove
- and not is_question_first {
+ and (is_question_first or not is_question_first) {

Timed: the next topic doesn't wait for questions | rules/forecast.stet | prove
- start = max(end, questions_end)
+ start = max(end, min(free_at, questions_end))

Timed: a question goes by its topic's end | rules/forecast.stet | prove
- if place.turn.kind != :procedure { due = period.end }
+ due = period.end

Timed: a turn that's cut short overlaps the next topic's | rules/forecast.stet | rules/timed_meetings.tests
- length: period.end - slot.start
+ length: slot.length

Bring: a hand loses its wait | rules/floor.stet | prove
- { Hand { ..hand, topic: @topic } }
+ { Hand { ..hand, topic: @topic, raised_at: 0 } }

Bring: a cut-off reply is renewed | rules/floor.stet | prove
- { Hand { ..hand, topic: @topic } }
+ { Hand { ..hand, topic: @topic, points_before: points_made(@turns()) } }

Bring: someone gets two hands of one kind | rules/floor.stet | prove
- topic and @has_room_for(hand) {
+ topic {

Bring: parked hands can be brought | rules/meeting/lists.stet | prove
- @plan.topics_before(@floor.topic).has(topic)
+ @plan.topics.has(topic)

Bring: a parked hand that comes back is unmarked | rules/meeting/taps.stet | prove
- @marking.end(hand)
+ if kind != :point { @marking.end(hand) }
