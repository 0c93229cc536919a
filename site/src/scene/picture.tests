import test_tabs { BrowserTab, css, wait }
import ../helpers { hide_in, open_picture, pick, spell }

with test_tabs

const tile_centers = [312.0, 406.0, 500.0, 594.0, 688.0]

// Reads each tile's color from just above its letter.
fn tile_colors(tab: BrowserTab) -> Text {
  wait(400ms)
  names = tile_centers.map(x => {
    color = tab.color_at(css("canvas"), x + 8.0, 396.0)
    match (color.r, color.g, color.b) {
      (246, 241, 228) => "white"
      (124, 240, 200) => "green"
      (255, 157, 143) => "red"
      (255, 200, 61) => "gold"
      else => "unknown"
    }
  })

  names.join(" ")
}

test "the tiles show what's changed, what's refused and what she has found" {
  tab = open_picture()
  expect tile_colors(tab) == "white white white white white"
  spell(tab, "shows")
  expect tile_colors(tab) == "white green white white green"
  hide_in(tab, "shows shows")
  expect tile_colors(tab) == "gold white white white gold"
  spell(tab, "showy")
  expect tile_colors(tab) == "gold white white white red"
}

test "the picture's description has the word being spelled, and her letter" {
  tab = open_picture()
  hide_in(tab, "showy")
  spell(tab, "shown")
  expect tab.attribute(css("canvas"), "aria-label")
    == "Five lemmings carry SHOWN under the snow. The owl's shadow is over S."
}

test "pressing a lemming chooses the letter to change" {
  tab = open_picture()
  tab.point_at(css("canvas"), 688.0, 480.0)
  tab.pointer_down()
  tab.pointer_up()
  tab.click("S")
  expect tab.is_visible("Hide in SNOWS")
}

// Which points of a small grid around a letter are dark.
fn dark_points(tab: BrowserTab, x: F64, y: F64) -> List<Bool> {
  var points = List<Bool>()
  for row in -2..=2 {
    for column in -2..=2 {
      points.push(tab.color_at(css("canvas"), x + F64(column) * 5.0, y + F64(row) * 7.0).g < 130)
    }
  }

  points
}

// The shadow's letter is light on dark, so this finds the tile that's most nearly its negative.
fn tile_like_shadow(tab: BrowserTab) -> F64? {
  wait(400ms)
  shadow = dark_points(tab, 500.0, 287.0)
  tile_centers.max_by(x => {
    tile = dark_points(tab, x, 420.0)
    var opposites = 0
    for at, is_dark in tile { opposites += Int(is_dark != shadow[at]) }
    opposites
  })
}

test "her shadow shows the letter that she goes on to test" {
  set_time_limit(2m)
  tab = open_picture()
  tab.set_reduced_motion(true)
  spell(tab, "aeois")
  expect tile_like_shadow(tab) == tile_centers[1]
  hide_in(tab, "snowy")
  spell(tab, "aeois")
  expect tile_like_shadow(tab) == tile_centers[4]
}

test "light falls on the letters that she has just found, and on no others" {
  tab = open_picture()
  hide_in(tab, "snows")
  tab.press("enter")
  wait(1s)

  // These points are on the way from the hole to each tile, where the tunnel is otherwise blue.
  lit = tile_centers.map(x => tab.color_at(css("canvas"), 500.0 + (x - 500.0) * 0.8, 382.0))
  expect lit.map(it => it.r > it.b) == [true, false, false, false, true]

  // A new night has nothing left of the old one's dive.
  pick(tab, "This night again")
  wait(200ms)
  unlit = tab.color_at(css("canvas"), 500.0 + (tile_centers[0] - 500.0) * 0.8, 382.0)
  expect unlit.r < unlit.b
}

test "the moon is up on a moonlit night alone" {
  tab = open_picture()
  wait(400ms)
  expect tab.color_at(css("canvas"), 150.0, 148.0).r < 150
  pick(tab, "Moonlit night")
  wait(400ms)
  expect tab.color_at(css("canvas"), 150.0, 148.0).r > 240
}
