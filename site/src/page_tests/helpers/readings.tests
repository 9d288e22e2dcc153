// What the page shows, in forms that a test can compare.
import test_tabs { BrowserTab, css }

pub fn queued(tab: BrowserTab) -> Text { tab.texts(css(".queue b")).join(" ") }

// Each place in the queue, with the reason for it.
pub fn places(tab: BrowserTab) -> List<Text> {
  in_pairs(tab.texts(css(".queue b, .queue small:not(.wait)")))
}

// The headings and the names in the chair's list, from top to bottom.
pub fn listed(tab: BrowserTab) -> List<Text> { tab.texts(css(".waiting h3, .waiting li b")) }

// The same in one line, with each wait and where time runs out.
pub fn listed_with_waits(tab: BrowserTab) -> Text {
  tab.texts(css(".waiting h3, .waiting li b, .wait, .runs-out")).join(", ")
}

// The heading above that list, and the words beside it.
pub fn outlook(tab: BrowserTab) -> List<Text> { tab.texts(css(".outlook > *")) }

pub fn current_topic(tab: BrowserTab) -> Text {
  tab.texts(css("[role=tab][aria-selected=true] span:not(.badge)")).join(" ")
}

pub fn topic_clock(tab: BrowserTab) -> Text { tab.texts(css(".topic-time")).join(" ") }

// What's in each topic's field on the open form, with a blank one's share in brackets.
pub fn minutes_fields(tab: BrowserTab) -> List<Text> {
  tab.texts(css(".topic")).map(topic => {
    field = "Minutes for {topic}"
    share = tab.attribute(field, "placeholder") else ""
    if tab.value(field) == "" { "{topic} ({share})" } else { "{topic} {tab.value(field)}" }
  })
}

// Ends the meeting, and reads the report's list of topics.
pub fn reported_topics(tab: BrowserTab) -> List<Text> {
  tab.click("End meeting")
  in_pairs(tab.texts(css(".topic-times b, .topic-times span")))
}

fn in_pairs(texts: [Text]) -> List<Text> { texts.chunks(2).map(pair => pair.join(": ")) }
