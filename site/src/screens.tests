// These read the canvases, and measure what's on them in the scene's meters.
import test_tabs { BrowserTab, css, role, wait }
import ./visitor { choose, open_show, play_first_act }

with test_tabs

// Show 7's third reel is the warehouse, whose true pace is -15. Its picture is 10.12 m tall. The
// door is 3.6 m left of the middle, and the first crate hangs 1.1 m right of it, with its bottom
// 3.61 m up. At 60 rpm it's let go after one second, and falls 1.542 times as fast as in life.
const picture_meters = 10.12

fn open_warehouse() -> BrowserTab {
  tab = open_show(7)
  play_first_act(tab, [0, 0])
  tab
}

// Going up from a point in the scene, the first height at which the picture is dark, or is light.
fn first_height(tab: BrowserTab, title: Str, x: F64, from: F64, is_dark: Bool) -> F64 {
  screen = role(:img, title)
  box = tab.bounding_box(screen)
  meter = box.height / picture_meters
  for step in 0..300 {
    y = from + 0.02 * F64(step)
    color = tab.color_at(screen, box.width / 2.0 + x * meter, 0.875 * box.height - y * meter)
    if (color.r < 90) == is_dark { return y }
  }

  panic("the picture is the same all the way up")
}

fn crate_height(tab: BrowserTab, title: Str) -> F64 { first_height(tab, title, 0.8, 0.5, true) }

test "the door is drawn as tall as it's said to be" {
  tab = open_warehouse()
  expect tab.texts(css("figcaption span")) == ["The door is 2.05 m tall."]
  expect first_height(tab, "This Side Up", -3.6, 1.9, false).is_near(2.05, 0.04)
}

test "the film runs at the speed that's pedaled, and carries on from where it was" {
  tab = open_warehouse()

  // It has run for 0.75 s, and now runs for 1 s at its true speed, at which the crate hangs for
  // 0.25 × 1.542 s more. That leaves 0.614 s of falling, or 1.85 m.
  tab.type("Pace", "-15")
  wait(1s)
  expect crate_height(tab, "This Side Up").is_near(3.61 - 1.85, 0.05)
}

test "the two screens show the guess and the true speed" {
  tab = open_warehouse()
  tab.type("Pace", "-19")
  choose(tab, "That looks natural")
  wait(1500ms)

  // After 2.25 s, the true crate has fallen for 2.25 - 1.542 = 0.708 s. The other, at 0.891 times
  // life, has fallen for 0.462 s.
  expect crate_height(tab, "True speed").is_near(3.61 - 2.46, 0.05)
  expect crate_height(tab, "Your speed").is_near(3.61 - 1.05, 0.05)
  expect tab.is_visible("A fall of 3.6 m takes 0.86 s in life, and took 0.96 s here.")
}
