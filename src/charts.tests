import ./helpers { row }
import ./mission { fly_all }

test "each chart draws each rocket's own path in its own color" {
  // Straight up, the light rocket goes highest and the underpowered one lowest.
  fleet = fly_all([row(90, 0, 100), row(100, 0, 0)])
  var frame = Frame.new((100, 200))
  if each(true, false) {
    draw_climb(edit frame, 100, Game(), fleet)
  } else {
    draw_coast(edit frame, 0, :first_light, fleet)
  }

  tops = Rocket.all.map(rocket => {
    style = display.path_ink(rocket).style
    frame.runs().find_where(line => line.any(run => run.style == style))
      else panic("it has no path")
  })

  expect tops[0] < tops[1] < tops[2]
}
