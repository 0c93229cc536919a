import test_tabs { css, wait }
import ../helpers { open_picture, stay_for }

const suspects_before_c =
  "scoff scold scorn scour scowl shock shorn shown showy smock smoky snowy spoil spork sword sworn"

test "a star shines for each word that she suspects, and goes out when that's ruled out"
    with test_tabs {
  set_time_limit(2m)
  tab = open_picture()
  tab.set_frame_rate(1)
  tab.set_reduced_motion(true)
  stay_for(tab, 6)
  wait(1s)
  stage = Stage.fitting(1000.0, 530.0)
  shining = suspects_before_c.words().list().filter(word => {
    star = star_of(Word.read(word) else panic("it has five letters"))
    color = tab.color_at(css("canvas"), star.x(stage) - stage.left(), star.y(stage) - stage.top())
    color.r == 255
  })

  expect shining.join(" ") == "shorn shown showy smoky snowy spoil spork sword sworn"
}
