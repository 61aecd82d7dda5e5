import test_tabs { BoundingBox, BrowserTab, css, open_tab }

import ../rules/helpers as rules_helpers { crowd_word }
import ./gestures { open_on }

with test_tabs

fn middle(box: BoundingBox) -> F64 { box.x + box.width / 2.0 }

// From left to right, the name at the far end of each aircraft's line.
fn names_by_line(tab: BrowserTab, aircraft: Str, tags: Str) -> Text {
  planes = tab.bounding_boxes(css(aircraft)).map(middle).sorted()
  (names, boxes) = (tab.texts(css("{tags} small")), tab.bounding_boxes(css("{tags} small")))
  lines = tab.bounding_boxes(css("{tags} path"))

  var found = List<Text>()
  for plane in planes {
    for i, line in lines {
      (left, right) = (min(plane, middle(boxes[i])), max(plane, middle(boxes[i])))
      if (line.x - left).abs() < 1.5 and (line.x + line.width - right).abs() < 1.5 {
        found.push(names[i])
      }
    }
  }

  found.join(" ").replace("WWWWWW", "")
}

test "in a crowd, a line joins each aircraft to its own name" {
  set_time_limit(120s)
  tab = open_on(:mouse, address: "/?traffic={crowd_word}&order=81234567", width: each(390, 1200))
  yours = "#race .lane:nth-child(3)"
  for now in ["0", "700", "1230"] {
    tab.type("Clock", now)
    expect names_by_line(tab, "{yours} .aircraft", "{yours} .name-tags") == "8 1 2 3 4 5 6 7"
  }

  tab.visit(
    "/?traffic=WWWWWW1.S.1200-WWWWWW2.L.1200-{List.filled_by(6, i => "WWWWWW{i + 3}.M.1200").join("-")}&limit=1"
  )
  tab.click("Reveal the best order")
  expect names_by_line(tab, ".before .aircraft", "#comparison .above") == "1 2 3 4 5 6 7 8"
  expect names_by_line(tab, ".after .aircraft", ".after + .name-tags") == "2 1 3 4 5 6 7 8"
}

test "a name goes once its aircraft has left the runway" {
  tab = open_tab("/")
  for (now, left) in [
    ("299", "Wren Finch Heron Pipit Gull Stork Raven"),
    ("300", "Finch Heron Pipit Gull Stork Raven"),
  ] {
    tab.type("Clock", now)
    expect tab.texts(css("#race .lane:nth-child(2) small")).join(" ") == left
  }
}
