import test_tabs { css, wait }
import ../helpers { caption, open_museum, printed, prize_frames, shown_address }
import ../rules/postcards { Postcard }

with test_tabs

test "the label shows the picture, with each neighbor's one different square ringed" {
  tab = open_museum()
  tab.click("This picture")
  cat = Postcard.cat.picture()
  expect printed(tab, ".framed") == cat
  for side in ["left", "right", "up", "down"] {
    [square] = printed(tab, ".to-{side}").differences(cat) else panic("one square differs")
    expect tab.attribute(css(".to-{side} .ring"), "x") == some("{square % 16 - 1}")
    expect tab.attribute(css(".to-{side} .ring"), "y") == some("{square / 16 - 1}")
  }
}

test "a click on a neighbor steps to it, even in the next room" {
  tab = open_museum()
  tab.click("This picture")
  expect shown_address(tab).ends_with("E5C6H4")
  next_door = printed(tab, ".to-right")
  tab.click("Step right")
  wait(2s)
  expect printed(tab, ".framed") == next_door
  expect shown_address(tab).ends_with("E5D6A4") and caption(tab)[0] == "Room D"
}

// These figures were worked out apart from the page's code, from the cat's art.
test "the label and the guide give the cat's scores" {
  tab = open_museum()
  tab.click("This picture")
  expect tab.texts(css(".scores dd")) == ["80.5%", "63.3%", "No. 2 of 32"]
  expect tab.texts(css(".shortlist li")) == ["72.3%", "71.9%", "71.9%", "71.7%", "71.7%"]
  expect tab.texts(css(".guide-bar p"))
    == ["The guide: “Frame F2 is the most orderly in your room: 80.5% symmetric and 64.2% smooth.”"]
  tab.click("Show me")
  expect tab.has_text(css(".guide-bar p"), "The one in front of you, Frame F2, is")
  expect tab.texts(css(".scores dd")) == ["80.5%", "64.2%", "No. 1 of 32"]
}

// These figures were worked out in the same way. The cat's own room has a better picture than any
// in these, and the guide says nothing of it.
test "through a doorway, and then a ceiling, the guide turns to the new room" {
  set_time_limit(120s)
  tab = open_museum()
  tab.click("This picture")
  tab.click("Step right")
  wait(2s)
  expect tab.texts(css(".guide-bar p"))
    == ["The guide: “Frame C2 is the most orderly in your room: 79.7% symmetric and 63.3% smooth.”"]
  expect tab.texts(css(".scores dd")) == ["79.7%", "62.9%", "No. 2 of 32"]
  expect tab.texts(css(".shortlist li"))[..3] == ["71.5%", "71.3%", "71.1%"]
  expect prize_frames(tab) == ["C2"]
  tab.click("Step up")
  wait(2s)
  expect tab.has_text(css(".guide-bar p"), "Frame C3 is the most orderly")
  expect tab.has_text(css(".guide-bar p"), "It ties with Frame A1.")
  expect tab.texts(css(".scores dd")) == ["79.7%", "62.5%", "No. 1 of 32"]
  expect prize_frames(tab) == ["C3"]
}

test "the guide owns up to a tie, and the tied picture is also No. 1" {
  tab = open_museum()
  tab.set_reduced_motion(true)
  tab.click("The teacup")
  tab.click("Fly me to it")
  tab.click("This picture")
  expect tab.has_text(css(".guide-bar p"), "Frame H4 is the most orderly")
  expect tab.has_text(css(".guide-bar p"), "It ties with Frame F2.")
  expect tab.texts(css(".scores dd"))[2] == "No. 1 of 32"
}

test "each of the top five shows the picture that it goes to" {
  tab = open_museum()
  tab.click("This picture")
  for place in 1..=5 {
    entry = ".shortlist li:nth-child({place})"
    listed = printed(tab, entry)
    tab.click(css("{entry} button"))
    expect printed(tab, ".framed") == listed
  }
}
