import test_tabs { BrowserTab, css, wait }
import ../helpers {
  at_the_heart, caption, click_frame, open_museum, open_still_museum, press_all, printed,
  prize_frames, shown_address,
}
import ../rules/postcards { Postcard }

with test_tabs

test "the label shows the picture, with each neighbor's one different square ringed" {
  tab = open_museum()
  tab.click("This picture")
  cat = Postcard.cat.picture()
  expect printed(tab, ".framed") == cat
  for side in ["left", "right", "up", "down"] {
    [square] = printed(tab, ".to-{side}").differences(cat) else panic("one square differs")
    expect tab.attribute(css(".to-{side} .ring"), "x") == some("{square % 16 - 1}")
    expect tab.attribute(css(".to-{side} .ring"), "y") == some("{square / 16 - 1}")
  }
}

test "a click on a neighbor steps to it, even in the next room" {
  tab = open_museum()
  tab.click("This picture")
  expect shown_address(tab).ends_with("E5C6H4")
  next_door = printed(tab, ".to-right")
  tab.click("Step right")
  wait(2s)
  expect printed(tab, ".framed") == next_door
  expect shown_address(tab).ends_with("E5D6A4") and caption(tab)[0] == "Room D"
}

// These figures were worked out apart from the page's code, from the cat's art.
test "the label and the guide give the cat's scores" {
  tab = open_museum()
  tab.click("This picture")
  expect tab.texts(css(".scores dd")) == ["80.5%", "63.3%", "No. 2 of 32"]
  expect tab.texts(css(".shortlist li")) == ["72.3%", "71.9%", "71.9%", "71.7%", "71.7%"]
  expect tab.texts(css(".guide-bar p"))
    == ["The guide: “Frame F2 is the most orderly in your room: 80.5% symmetric and 64.2% smooth.”"]
  tab.click("Show me")
  expect tab.has_text(css(".guide-bar p"), "The one in front of you, Frame F2, is")
  expect tab.texts(css(".scores dd")) == ["80.5%", "64.2%", "No. 1 of 32"]
}

// These figures were worked out in the same way. The cat's own room has a better picture than any
// in these, and the guide says nothing of it.
test "through a doorway, and then a ceiling, the guide turns to the new room" {
  set_time_limit(120s)
  tab = open_museum()
  tab.click("This picture")
  tab.click("Step right")
  wait(2s)
  expect tab.texts(css(".guide-bar p"))
    == ["The guide: “Frame C2 is the most orderly in your room: 79.7% symmetric and 63.3% smooth.”"]
  expect tab.texts(css(".scores dd")) == ["79.7%", "62.9%", "No. 2 of 32"]
  expect tab.texts(css(".shortlist li"))[..3] == ["71.5%", "71.3%", "71.1%"]
  expect prize_frames(tab) == ["C2"]
  tab.click("Step up")
  wait(2s)
  expect tab.has_text(css(".guide-bar p"), "Frame C3 is the most orderly")
  expect tab.has_text(css(".guide-bar p"), "It ties with Frame A1.")
  expect tab.texts(css(".scores dd")) == ["79.7%", "62.5%", "No. 1 of 32"]
  expect prize_frames(tab) == ["C3"]
}

test "the guide owns up to a tie, and the tied picture is also No. 1" {
  tab = open_still_museum()
  tab.click("The teacup")
  tab.click("Fly me to it")
  tab.click("This picture")
  expect tab.has_text(css(".guide-bar p"), "Frame H4 is the most orderly")
  expect tab.has_text(css(".guide-bar p"), "It ties with Frame F2.")
  expect tab.texts(css(".scores dd"))[2] == "No. 1 of 32"
}

test "each of the top five shows the picture that it goes to" {
  tab = open_museum()
  tab.click("This picture")
  for position in 1..=5 {
    entry = ".shortlist li:nth-child({position})"
    listed = printed(tab, entry)
    tab.click(css("{entry} button"))
    expect printed(tab, ".framed") == listed
  }
}

const sides = ["left", "right", "up", "down"]

// The words by each neighbor, in that order.
fn by_the_neighbors(tab: BrowserTab) -> List<Text> {
  sides.flat_map(side => tab.texts(css(".to-{side}")))
}

fn own_number(tab: BrowserTab) -> Text { tab.texts(css(".scores dd"))[2] }

test "the neighbors have the guide's numbers, which follow her at once" {
  tab = open_museum()
  click_frame(tab, "D2")
  tab.click("This picture")
  expect own_number(tab) == "No. 14 of 32"
  expect by_the_neighbors(tab) == ["No. 2", "No. 8", "No. 31", "No. 23"]

  // That's its name for a screen reader.
  tab.click("Step right, No. 8")
  expect shown_address(tab).ends_with("C6E2") and own_number(tab) == "No. 8 of 32"
  expect by_the_neighbors(tab) == ["No. 14", "No. 1", "No. 29", "No. 14"]
}

test "after a flight, the neighbors' numbers are the new room's" {
  tab = at_the_heart()
  wait(1s)
  click_frame(tab, "D3")
  tab.click("This picture")
  expect by_the_neighbors(tab) == ["No. 12", "No. 32", "No. 2", "No. 12"]
}

test "the outer wall has no number" {
  tab = open_still_museum()
  tab.type("Address", "A1".repeat(43))
  tab.click("Go")
  tab.click("This picture")
  expect by_the_neighbors(tab) == ["Outer wall", "No. 2", "No. 2", "Outer wall"]
}

test "a neighbor in another room has no number, and any other has the one on its label" {
  tab = open_still_museum()
  tab.click("This picture")

  // The cat is in its room's top right corner, so this goes round the four rooms that meet there.
  for (side, is_in_room) in [
    ("right", false), ("right", true), ("up", false), ("up", true),
    ("left", true), ("left", false), ("down", true), ("down", false), ("left", true),
  ] {
    [before] = tab.texts(css(".to-{side}")) else panic("there's one neighbor on each side")
    tab.click(if is_in_room { "Step {side}, {before}" } else { "Step {side}" })
    expect if is_in_room { own_number(tab) == "{before} of 32" } else { before == "" }
  }
}

test "on a phone, each number is in sight, and covers no picture or other number" {
  width = each(390, 320)
  tab = open_still_museum()
  tab.resize(width, 800)
  press_all(tab, "left left left left down down")
  tab.click("This picture")
  expect by_the_neighbors(tab) == ["No. 2", "No. 8", "No. 31", "No. 23"]
  (numbers, pictures) = (tab.bounding_boxes(css(".his-number")), tab.bounding_boxes(css(".print")))
  expect numbers.size == 4 and pictures.size == 10
  for number in numbers {
    expect number.x >= 0.0 and number.x + number.width <= F64(width)
    expect not pictures.any(picture => picture.overlaps(number))
    expect numbers.count(other => other.overlaps(number)) == 1
  }

  expect not tab.overflows_horizontally(css("html"))
    and not tab.overflows_horizontally(css(".page"))
}

test "a picture can be taken to the desk, where it outlasts a reload" {
  tab = open_museum()
  tab.click("This picture")
  tab.click("Redraw it")
  expect tab.is_focused(css("#pad"))
  tab.reload()
  expect printed(tab, "#pad") == Postcard.cat.picture()
}
