import test_tabs { BrowserTab, css, open_tab }

with test_tabs

fn wire(from: Str, to: Str) -> Text { "[data-link='{from}@finch.example → {to}@finch.example']" }

fn tag_of(tab: BrowserTab, name: Str) -> Text {
  tab.attribute("{name}@finch.example on the map", "aria-description") else ""
}

test "the map says what becomes of the message at each address" {
  tab = open_tab("/")
  expect tab.count(css(".stop")) == 11 and tab.count(css(".wire")) == 12
  expect tab.texts(css(".stop.delivered .name")) == ["ravi", "ines", "maya"]
  expect ["tom", "pat", "managers", "dana", "europe"].map(name => tag_of(tab, name))
    == ["keeps no copy", "no such address", "refuses sender", "cut off", ""]
  expect tab.count(css(".wire.looped")) == 1
    and tab.count(css(".looped{wire("june", "ravi")}")) == 1
  expect tab.count(css(".wire.closed")) == 1
    and tab.count(css(".closed{wire("managers", "dana")}")) == 1

  tab.type("From", "leo@finch.example")
  expect tab.count(css(".wire.closed")) == 0 and tag_of(tab, "dana") == "gets it"
}

test "a wire is drawn between its own two boxes" {
  tab = open_tab("/")
  for (from, to) in [("tom", "maya"), ("europe", "pat"), ("sales", "managers")] {
    line = tab.bounding_box(css("{wire(from, to)} .line"))
    start = tab.bounding_box(css("[aria-label='{from}@finch.example on the map'] .face"))
    end = tab.bounding_box(css("[aria-label='{to}@finch.example on the map'] .face"))
    levels = [start.y + start.height / 2.0, end.y + end.height / 2.0].sorted_by(
      y => y.to_int_clamped(0, 9999)
    )
    expect (line.x - start.x - start.width).abs() < 5.0
      and (line.x + line.width - end.x).abs() < 5.0
    expect (line.y - levels[0]).abs() < 5.0 and (line.y + line.height - levels[1]).abs() < 5.0
  }
}

test "choosing a mailbox on the map lights its routes, and lists them" {
  tab = open_tab("/")
  tab.click("maya@finch.example on the map")
  expect tab.texts(css(".stop.lit .name")) == ["sales", "sales", "europe", "tom", "maya"]
  expect tab.count(css(".wire.lit")) == 5 and tab.count(css(".route")) == 2

  tab.press_in("maya@finch.example on the map", "enter")
  expect tab.count(css(".lit")) == 0
}

test "choosing an address that's cut off lights the way that the message would have gone" {
  tab = open_tab("/")
  tab.click("dana@finch.example on the map")
  expect tab.texts(css(".stop.lit .name")) == ["sales", "sales", "managers", "dana"]
}
