import test_tabs { BrowserTab, becomes_true, css, wait }
import ./helpers {
  arrived, at_the_heart, caption, draw_line, has_no_directions, lines, news, open_museum,
  open_still_museum, outlined_frames, picture_on_wall, press_line, printed, shown_address, to_go,
}
import ./rules/directions { legs }
import ./rules/hanging { address_of }
import ./rules/notation
import ./rules/picture { Picture }
import ./rules/postcards { Postcard }

with test_tabs

fn picture_in_front(tab: BrowserTab) -> Picture {
  [frame] = outlined_frames(tab) else panic("one frame is outlined")
  picture_on_wall(tab, frame)
}

test "a drawing is flown to, by way of the whole museum, and it's on the wall there" {
  set_time_limit(120s)
  tab = open_museum()
  draw_line(tab, (0, 0), (15, 15))
  tab.click("Fly me to it")
  expect tab.is_visible("On our way…")
  expect becomes_true(8s, () => caption(tab)[0] == "The whole museum")
  expect tab.count(css(".legs .ahead")) > 30
  expect becomes_true(8s, () => tab.is_visible(arrived))
  expect tab.count(css(".legs .ahead")) == 0
  wait(1s)
  expect picture_in_front(tab) == Picture.from((x, y) => x == y)
}

test "the pointer can't break off a flight, but Skip lands it" {
  tab = open_museum()
  tab.click("The heart")
  tab.click("Fly me to it")
  wait(1s)
  tab.scroll_by(css("#halls"), 0.0, 100.0)
  tab.click(css("#halls"))
  tab.click("Skip the flight")
  wait(1s)
  expect picture_in_front(tab) == Postcard.heart.picture()
}

test "a second flight that's asked for in midair goes to the second drawing" {
  tab = open_museum()
  tab.click("The heart")
  tab.click("Fly me to it")
  wait(1s)
  tab.click("Front desk")
  tab.click("The boat")
  tab.click("Fly me to it")
  tab.press("escape")
  wait(1s)
  expect picture_in_front(tab) == Postcard.boat.picture()
}

// That square is the third bit of the count across, so changing it mirrors the row of frames.
test "the directions to a near relative are short, and right" {
  tab = open_museum()
  tab.click("The cat")
  expect tab.is_visible("You're standing in front of it.")
  draw_line(tab, (7, 6), (7, 6))
  expect tab.is_visible("It hangs 11 meters from you.")
  tab.click("Fly me to it")
  wait(2s)
  expect lines(tab) == ["7 left to Frame A4"]
  expect tab.is_visible("It's 11 meters from where you set out, or 8 seconds on foot.")
  destination = printed(tab, ".summary")
  tab.press("down")

  // Wandering off keeps the destination, and the directions come along.
  expect lines(tab) == ["1 up to Frame A4"]
  expect printed(tab, ".summary") == destination
  tab.press("right")
  expect tab.is_visible("It's 2 meters from you, or 2 seconds on foot.")
  tab.press("left")
  tab.click("Take me back")
  expect lines(tab) == ["1 up to Frame A4"]
}

// The cat's address, with other pairs for its annex, its galaxy, its wing, its room and its frame.
test "going Back, and walking the listed directions with the arrow keys, ends at the picture" {
  set_time_limit(120s)
  tab = open_still_museum()
  tab.click("This picture")
  cat = shown_address(tab)
  goal = "G4{cat[2..38]}F5{cat[40..80]}D6D5F3"
  tab.click("Front desk")
  tab.type("Address", goal)
  tab.click("Go")
  tab.back()
  listed = lines(tab)
  expect listed == [
    "1 right, 2 down to Annex G4",
    "2 left, 3 down to Galaxy F5",
    "1 left, 1 up to Wing D6",
    "1 right, 1 down to Room D, Floor 5",
    "2 left, 1 down to Frame F3",
  ]

  for i, zoom in ["44", "25", "4", "3", "1"] {
    tab.type("Zoom", zoom)
    expect lines(tab) == listed[i..]
    tab.focus(css("#halls"))
    press_line(tab, listed[i])
  }

  wait(1s)
  expect tab.is_visible(arrived)
  expect picture_in_front(tab) == printed(tab, ".summary")
  tab.click("This picture")
  expect shown_address(tab) == goal
}

type Request = drawing | anywhere | typed_address | return_to_the_last

fn ask_for(tab: BrowserTab, request: Request) {
  match request {
    :drawing => tab.click("Fly me to it")
    :anywhere => tab.click("Take me anywhere")
    :typed_address => {
      tab.type("Address", "B2".repeat(43))
      tab.click("Go")
    }
    :return_to_the_last => {
      tab.click("Take me anywhere")
      tab.press("escape")
      tab.press("up")
      tab.click("Take me back")
    }
  }
}

test "however she asked for a flight, Back puts her at the start of the directions to its end" {
  (request, has_landed) = (each(Request.all), each(false, true))
  tab = open_museum()
  ask_for(tab, request)
  goal = printed(tab, ".summary")
  if has_landed { tab.press("escape") } else { wait(1s) }
  tab.back()
  tab.press("escape")
  listed = lines(tab)
  expect printed(tab, ".summary") == goal

  tab.click("This picture")
  here = notation.read(shown_address(tab)) else panic("the label has an address")
  expect not listed.is_empty()
    and listed == legs(here, address_of(goal))
      .map(leg => { "{leg.in_words()} to {leg.stop_name(address_of(goal))}" })
}

test "on the way back the directions are all lit, and from their start she can fly again" {
  tab = open_museum()
  tab.click("The heart")
  tab.click("Fly me to it")
  tab.press("escape")
  tab.back()
  expect tab.is_visible("Going back to where you set out…") and tab.count(css(".legs .ahead")) == 0
  tab.press("escape")
  tab.click("Fly me there")
  expect tab.is_visible("On our way…") and tab.count(css(".legs .ahead")) > 30
  tab.press("escape")
  wait(1s)
  expect picture_in_front(tab) == Postcard.heart.picture()
}

// Here Back has made the latest flight, so another Back wouldn't undo it.
test "a button goes to the start of the directions, even where Back wouldn't" {
  tab = open_still_museum()
  for postcard in ["The heart", "The boat"] {
    tab.click("Front desk")
    tab.click(postcard)
    tab.click("Fly me to it")
  }

  tab.back()
  tab.back()
  listed = lines(tab)
  tab.click("Go to the start")
  wait(1s)
  expect picture_in_front(tab) == Postcard.heart.picture()
  expect printed(tab, ".summary") == Postcard.cat.picture() and lines(tab) == listed
  expect not tab.is_visible("Go to the start")
}

test "no part of the page says that she has arrived until she has" {
  tab = open_museum()
  tab.click("The heart")
  tab.click("Fly me to it")
  for has_landed in [false, true] {
    tab.click("Front desk")
    expect tab.is_visible("You're standing in front of it.") == has_landed
    tab.click("Directions")
    expect tab.is_visible(arrived) == has_landed
    expect tab.has_text(css(".guide-bar p"), "in your room") == has_landed
    tab.press("escape")
  }
}

test "asking for the picture that she's at brings her room back into sight" {
  tab = open_still_museum()
  tab.type("Zoom", "30")
  tab.click("The cat")
  tab.click("Fly me to it")
  wait(1s)
  expect picture_in_front(tab) == Postcard.cat.picture()
}

test "Take me anywhere goes to a picture that looks like static" {
  tab = open_museum()
  tab.click("Directions")
  expect tab.has_text(css(".empty"), "Draw something at the front desk")
  tab.click("Front desk")
  tab.click("Take me anywhere")
  expect 96 < printed(tab, ".framed").differences(Picture {}).size < 160
}

test "Fly me to it sets no destination if she's already there, and leaves the desk open" {
  tab = open_still_museum()
  tab.click("The cat")
  tab.click("Fly me to it")
  expect tab.texts(css("[aria-selected=true]")) == ["Front desk"]
  tab.click("Directions")
  expect has_no_directions(tab)
}

test "asking the desk for the picture at the flight's start sets the destination" {
  tab = at_the_heart()
  tab.click("Front desk")
  tab.click("The cat")
  tab.click("Fly me to it")
  tab.press("left")
  expect lines(tab) == ["1 right to Frame H4"]
}

test "Back to the flight's start doesn't set a destination that has been forgotten" {
  tab = at_the_heart()
  tab.click("Forget it")
  tab.back()
  expect tab.address() == "/" and has_no_directions(tab)
}

test "Forward after a return sets a forgotten destination again, and lists the way she was flown" {
  tab = at_the_heart()
  tab.back()
  tab.click("Forget it")
  expect has_no_directions(tab)
  tab.forward()
  expect news(tab) == arrived and lines(tab).size == 38 and to_go(tab) == ""
  expect tab.is_visible(
    "It's 17 quintillion light-years from where you set out, or 3.6 octillion years on foot."
  )
}
