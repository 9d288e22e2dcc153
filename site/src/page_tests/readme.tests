// README.md's short meeting, which is read from its table so that the two can't drift apart.
import test_tabs { BrowserTab, css, wait }
import ./helpers/steps { add_topics, fill_in, move_to, tap_names }

with test_tabs

const readme: Str = embed "../../../README.md"

// The cells of each row, below the table's two lines of heading.
fn rows_in_readme() -> List<List<Text>> {
  rows = readme.lines().filter(line => line.starts_with("|"))[2..].list()
  rows.map(row => row[1..row.size - 1].split('|').list().map(cell => Text(cell.trim())))
}

fn make(tap: Str, tab: BrowserTab) {
  match tap.words().list() {
    ["Next"] => tab.click(css("button.next"))
    ["Reply,", "under", name] => tab.click("Reply: {name}")
    ["The", topic, "tab"] => move_to(tab, topic)
    ["Bring", "here"] => tab.click(css("button", text: tap))
    else => tap_names(tab, tap)
  }
}

// The list of hands as the table writes it.
fn hands(tab: BrowserTab) -> Text {
  headings = tab.texts(css(".waiting h3")).map(heading => "{heading}: ")
  rows = tab.texts(css(".waiting li b, .waiting .reason")).chunks(2)
  headings.join("") + rows.map(row => "{row[0]} ({row[1]})").join(", ")
}

test "the short meeting runs as it's written, at any pace" {
  pause = each(1s, 10s)
  tab = fill_in("Ana, Bo, Cy, Di")
  add_topics(tab, ["Rent", "Roof"])
  tab.click("Open the floor")
  rows = rows_in_readme()
  expect not rows.is_empty()
  for row in rows {
    make(row[0], tab)
    wait(pause)
    expect tab.texts(css(".now h2")) + [hands(tab)] + tab.texts(css("button.next")) == row[1..]
  }

  tab.click("End meeting")
  expect tab.texts(css("dd"))[0] == "3 of 4"
  expect tab.texts(css(".unreached b")) == ["Di"] and tab.texts(css(".had-more b")) == ["Bo"]
}
