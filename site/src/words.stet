// How the page writes times and reasons.
import ./rules/queue { Place }

pub fn minutes_and_seconds(seconds: Int) -> Text { "{seconds / 60}:{(seconds % 60).zero_pad(2)}" }

expect [0, 65, 3600].map(minutes_and_seconds) == ["0:00", "1:05", "60:00"]

pub fn reason_for(place: Place) -> Text {
  point = if place.turn.hand.kind == :reply { "Late reply, now a point" } else { "New point" }
  match place.standing {
    :procedure => "Procedural question"
    :reply => "Direct reply"
    :new_voice => "{point} · new voice"
    :heard_before => "{point} · another turn"
    :chain_cut => "Reply held · limit reached"
    :duel_cut => "Reply held · same two people"
  }
}
