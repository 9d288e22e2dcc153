// The last screen: each person's speaking time, who was never reached, and each topic's time.
import avatar { Avatar }
import ../rules/hands { Hand, Kind }
import ../rules/meeting { Meeting }
import ../rules/topic_time { topic_times }
import ../state
import ../words { minutes_and_seconds, use_of }
import ./kinds { KindIcon }
import ./report_buttons { ReportButtons }
import ./speaking_times { SpeakingTimes }
import ./timeline { Timeline }

pub view Report(meeting: Meeting) {
  live unreached = state.tallies.filter(it => it.outcome == :never_reached).map(it => it.person)
  live heard = state.tallies.filter(it => it.outcome == :spoke).map(it => it.person)
  live had_more = @heard.filter(person => meeting.floor.hands.any(hand => hand.person == person))
  live topics = topic_times(meeting, state.elapsed)

  <main>
    <header>
      <div>
        <p class="eyebrow muted">"The meeting has ended"</p>
        <h1>{meeting.plan.heading()}</h1>
      </div>
      <ReportButtons meeting={meeting} topics={@topics}/>
    </header>
    <dl class="stats panel">
      <div><dt>"Voices heard"</dt><dd>"{@heard.size} of {meeting.plan.people.size}"</dd></div>
      <div><dt>"Never reached"</dt><dd>"{@unreached.size}"</dd></div>
      <div><dt>"Turns"</dt><dd>"{meeting.floor.finished.size}"</dd></div>
      <div>
        <dt>"Time used, of {meeting.plan.minutes} min"</dt>
        <dd>{minutes_and_seconds(state.elapsed)}</dd>
      </div>
    </dl>
    if not meeting.floor.finished.is_empty() {
      <Timeline meeting={meeting} slots={[]} periods={[]}/>
      <p class="legend">
        for kind in Kind.all {
          <small class="kind-{kind.name}"><KindIcon kind={kind}/>{kind.label}</small>
        }
      </p>
    }
    <div class="findings">
      <div class="left-waiting">
        <section class="panel unreached">
          <h2>"Never reached"</h2>
          if @unreached.is_empty() {
            <p class="muted">"Nobody was left waiting for a first turn."</p>
          } else {
            <p class="muted">
              "They asked for the floor, and never got to make a point or a reply."
            </p>
            <Waiting people={@unreached} hands={meeting.floor.hands}/>
          }
        </section>
        if not @had_more.is_empty() {
          <section class="panel had-more">
            <h2>"Had more to say"</h2>
            <Waiting people={@had_more} hands={meeting.floor.hands}/>
          </section>
        }
        <section class="panel topic-times">
          <h2>"Time on each topic"</h2>
          <ul>
            for time in @topics {
              <li><b>{time.topic}</b><span>{use_of(time)}</span></li>
            }
          </ul>
        </section>
      </div>
      <section class="panel times">
        <h2>"Speaking time"</h2>
        <SpeakingTimes tallies={state.tallies}/>
      </section>
    </div>
  </main>
}

view Waiting(people: List<Text>, hands: List<Hand>) {
  <ul>
    for person in people {
      <li>
        <Avatar name={person}/>
        <div>
          <b>{person}</b>
          for hand in hands if hand.person == person {
            waited = minutes_and_seconds(max(state.elapsed - hand.raised_at, 0))
            <small class="muted">"{hand.kind.label} · {hand.topic} · waited {waited}"</small>
          }
        </div>
      </li>
    }
  </ul>
}
