// What each screen shows. keys.tests has what each key does.
import extra/tui { Frame, Style }
import ./driver { Driver, game_after, keys_for, screen_after }
import ./helpers { row, solution }
import ./rocket { Rocket }
import ./timetable { Row }
import /test/expected { win, win_but_for_enter }

// ## Reading the screen

const smallest = (80, 20)

// Returns what a line has from one column up to another, without the spaces around it.
fn columns(line: Str, from: Size, to: Size) -> Text {
  "{line.pad_end(to).char_list()[from..to].map(c => "{c}").join("").trim()}"
}

fn figure(line: Str, from: Size, to: Size) -> F64 {
  columns(line, from, to).to_float() else panic("there's no figure at {from} in {line}")
}

fn runs_in(frame: Frame) -> List<Run> { frame.runs().flat_map(line => line) }

fn style_of(frame: Frame, text: Str) -> Style? {
  runs_in(frame).first_where(run => run.text.contains(text))?.style
}

// ## The table

test "the opening screen shows the mission, and every row's result for each rocket" {
  screen = screen_after("")
  expect screen.contains("Mission 1 of 5: First Light") and screen.contains("70 and 600 km")
  expect screen.contains("""
    4 of 7 rows            │ Light            │ Normal           │ Underpowered
    #   from time tilt thr.│    km   m/s  kPa │    km   m/s  kPa │    km   m/s  kPa
    1   0:00  50s  10°  92%│   9.7↗  450 34.6 │   9.6↗  444 34.4 │   9.2↗  429 33.8
    2   0:50  60s  40°  80%│   9.8✗  452 40.2 │  48.8↗ 1482 39.9 │  46.8↗ 1434 39.3
    3   1:50 120s  90°   0%│                  │ 125.3↗ 1003  0.9 │ 117.0↗  974  1.2
    4   3:50  50s  90°  55%│                  │ 133.0↗ 2381  0.0 │ 121.4→ 2330  0.0
    ───────────────────────┼──────────────────┼──────────────────┼──────────────────
    lowest, highest km     │                  │   86.9     152.3 │   11.8     121.6
    fuel left              │                  │           710 kg │           758 kg
                           │ ✗ breaks up      │ ✓ in orbit       │ ✗ falls back
    """)
}

test "one key changes the flights at once, and a winning table scores" {
  expect not screen_after("ll-").contains("breaks up")
  screen = screen_after(win)
  expect screen.count("✓ in orbit") == 3 and screen.contains("best 610 kg")
  expect screen_after("ll--jjj++++") == screen
}

test "an edit leaves the lines above it as they were" {
  line = "2   0:50  60s  40°  80%│   9.8✗  452 40.2 │  48.8↗ 1482 39.9 │  46.8↗ 1434 39.3"
  edit_keys = each("]]", "l[[", "ll]]]", "a", "x")
  expect screen_after("jj{edit_keys}").contains(line)
}

test "the same table gives the same screen, however it was reached" {
  expect screen_after("aa]]xjxnp99\ruuuuuukkk") == screen_after("")
}

test "the selected cell is highlighted, and shows what's being typed" {
  (down, right) = ("\x1b[B", "\x1b[C")
  expect ui.highlighted_text(Driver("{down}{right}").frame).trim() == "40°"
  expect ui.highlighted_text(Driver("{down}{right}]+[-=").frame).trim() == "41°"
  expect ui.highlighted_text(Driver("123\x7f").frame).trim() == "12_"
  expect screen_after("1200").contains("1   0:00 1200  10°")
}

test "air stress is yellow near the limit, and red over it" {
  frame = Driver().frame
  expect style_of(frame, "34.6") == display.plain and style_of(frame, "39.9") == display.warning
  expect style_of(frame, "40.2") == display.bad
}

test "a stress of over 100 kPa doesn't run into the speed" {
  // The light rocket dives nose first, and then turns side on.
  rows = [row(90, 0, 100), row(432, 180, 0), row(5, 90, 0)]
  expect screen_after(keys_for(:first_light, rows) + "\r").contains(" 120.5")
}

// Says whether a figure in thousands is at or just past this amount, in one direction.
fn is_rounded(shown: F64, amount: Int, direction: Int) -> Bool {
  0
    <= ((shown * 1000.0).round().to_int_clamped() - amount) * direction
    < if shown.abs() < 1000.0 { 100 } else { 1000 }
}

// This reads the table off the screen, and flies it by itself.
test "every figure on the screen is from the table beside it" (mission: Mission, presses: [u8; 8]) {
  keys =
    presses.map(press => ["j", "k", "h", "l", "+", "-", "]", "[", "a", "x", "u", "b"][press % 12])
  screen = screen_after(keys_for(mission, solution(mission)) + "\r" + keys.join(""))
  lines = screen.cut_text("thr.").1?.lines() else panic("the table has a heading")
  count = lines.count(line => line.contains("%│"))
  rows = lines[1..=count].map(line => {
    cells = [9, 14, 19].map(at => figure(line, at, at + 3).to_int_clamped())
    row(cells[0], cells[1], cells[2])
  })

  for rocket in Rocket.all {
    (left, flown) = (23 + 19 * Int(rocket), flight.fly(rocket, rows))
    for at, leg in flown.legs {
      line = lines[1 + at]
      if flown.before(at).is_lost() {
        expect columns(line, left + 1, left + 19) == ""
        continue
      }

      expect is_rounded(
        figure(line, left + 1, left + 7),
        leg.end.motion.height.to_int_clamped(low: 0),
        -1,
      )
      expect figure(line, left + 8, left + 13).is_near(leg.end.motion.speed(), 0.5)
      expect is_rounded(figure(line, left + 13, left + 19), leg.peak_stress, 1)
    }

    end = flown.end()
    if end.phase is :flying {
      orbit = end.motion.orbit()
      expect is_rounded(figure(lines[count + 2], left + 1, left + 8), orbit.lowest, -1)
      if orbit.highest is some(top) and top <= 999_999_000 {
        expect is_rounded(figure(lines[count + 2], left + 8, left + 19), top, 1)
      }

      expect columns(lines[count + 3], left + 1, left + 19) == "{end.fuel_grams / 1000} kg"
    }

    expect columns(lines[count + 4], left + 4, left + 19) == mission.verdict(end).title
  }
}

// ## The heading, the charts and the advice

test "each mission's heading, table and chart give its own limits" {
  (number, title, floor, ceiling, max_rows, par) = each(
    (1, "First Light", 70, 600, 7, 800),
    (2, "Cloud Atlas", 120, 500, 6, 750),
    (3, "Storm Watch", 140, 450, 5, 650),
    (4, "Jet Stream", 160, 420, 4, 500),
    (5, "Eye of the Storm", 170, 400, 3, 300),
  )
  keys = "n".repeat(number - 1) + "aaaaaaa"
  lines = screen_after(keys).lines().map(line => "{line}")
  expect lines[0].starts_with("Mission {number} of 5: {title} ")
    and lines[0].ends_with(" par {par} kg")
  expect lines[1].contains("between {floor} and {ceiling} km")
  expect lines.any(line => line.starts_with("{max_rows} of {max_rows} rows"))

  // The coast's chart has its heights in these columns.
  heights = lines[2..9].filter_map(line => columns(line, 48, 52).to_int())
  expect heights == [ceiling, floor]
}

test "the best score in the heading is the mission's own" {
  keys = win + "n"
  expect not screen_after(keys).contains("best ")
    and screen_after(keys + "p").contains("best 610 kg")
}

test "the top line says not saved only while saves fail, and the longest one still fits" {
  keys = keys_for(:the_eye, solution(:the_eye)) + "\r"
  expect Driver(keys, size: smallest, saving: :failing).screen().lines()[0]
    == "Mission 5 of 5: Eye of the Storm  not saved              best 376 kg, par 300 kg"
  saving = each(Saving.off, Saving.working)
  expect not Driver(keys, size: smallest, saving: saving).screen().contains("saved")
}

// Returns the lines of the charts.
fn charts_after(keys: Str) -> List<Text> { screen_after(keys).lines()[2..12].map(line => "{line}") }

test "the charts mark the atmosphere, the mission's limits, the selected row and each loss" {
  lines = charts_after("j")
  expect lines[0].starts_with(" 160") and lines[0].contains(" 600 ")
  expect lines[4].starts_with("  70 ⡀⡀⡀")
  expect lines[8].count("✗") == 2
  expect lines[9].starts_with(" row 1─────2━━━━━━━━3───────────────4──────")
}

test "the climb's scales grow to hold a long, high flight" {
  expect charts_after("ll--jj300\r")[0].starts_with(" 160")
  expect charts_after("l0\rhjxxx999\r")[0].starts_with("2560")
}

test "the advice follows the table" {
  expect screen_after("").contains("Light breaks up in row 2.")
  expect screen_after(win).contains("All in orbit, with 610 kg left at worst.")
}

// ## The launch

// Returns the screen at the end of the launch that these keys start.
fn end_of_launch(keys: Str) -> Text {
  var driver = Driver(keys)
  if edit driver.app.screen is :launch(film) {
    while not film.is_over() { film.advance() }
  }

  driver.draw()
  expect driver.screen().contains("The table has ended")
  driver.screen()
}

test "Space plays the launch, which takes no edits, and then goes back to the same table" {
  var driver = Driver(" x")
  expect driver.screen().contains("T+0:00  Row 1: tilt 10°, throttle 92%")
  driver.wait(50ms)
  expect driver.screen().contains("T+0:01")

  driver.press(each(" ", "q", "\r"))
  expect driver.screen() == screen_after("") and not driver.has_quit()
}

test "Space enters the number that's being typed, and the launch flies it" {
  expect screen_after("ll77 ").contains("Row 1: tilt 10°, throttle 77%")
  expect end_of_launch("{win_but_for_enter} ").count("✓ in orbit") == 3
  expect screen_after("{win_but_for_enter}  ") == screen_after(win)
}

// Returns a table that would win this mission and those before it, but none after.
fn table_that_wins_up_to(mission: Mission) -> List<Row> {
  match mission {
    :first_light => [row(74, 12, 91), row(56, 71, 81), row(290, 130, 5)]
    :cloud_atlas => [row(74, 12, 91), row(56, 71, 81), row(290, 125, 5)]
    :storm_watch => [row(74, 12, 91), row(56, 66, 81), row(290, 120, 5)]
    :jet_stream => [row(74, 12, 91), row(56, 68, 81), row(280, 120, 5)]
    :the_eye => solution(:the_eye)
  }
}

test "the verdicts, colors, advice and launch all go by the mission being played" {
  (mission, hardest) = (each(Mission.all), each(Mission.all))
  wins = Int(mission) <= Int(hardest)
  keys = keys_for(mission, table_that_wins_up_to(hardest))
  frame = Driver(keys + "\r").frame
  expect (frame.text().count("✓ in orbit") == 3) == wins
  expect style_of(frame, "All in orbit") == if wins { some(display.good) } else { none }
  expect wins
    or style_of(frame, advice.advise(mission, fly_all(table_that_wins_up_to(hardest))))
      == display.plain
  expect frame.text().contains("best ") or not wins

  // A lowest or highest point is red for just the rockets that miss.
  orbits = frame.runs().first_where(line => line.any(run => run.text.contains("lowest")))
    else panic("the table has a line of orbits")
  expect orbits.count(run => run.style == display.bad) == 3 - frame.text().count("✓ in orbit")

  film = end_of_launch(keys + " ")
  expect film.count("✓ in orbit") == frame.text().count("✓ in orbit")
}

// ## The help page

test "the help fits the smallest terminal, and leads back to the table" {
  screen = Driver("?", size: smallest).screen()
  expect screen.contains("next or previous mission") and screen.contains("back to the table")
  expect not screen.contains("…")
  expect screen_after("?x ") == screen_after("")
  expect game_after("?" + each("\x1b", "\r", "q") + "x").rows().size == 3
}

test "the help says that progress is saved only if it is, and still fits" {
  saving = each(Saving.all)
  screen = Driver("?", size: smallest, saving: saving).screen()
  expect screen.contains("progress is saved") == (saving is :working)
  expect screen.contains("The last save failed.") == (saving is :failing)
  expect screen.contains("next or previous mission") and screen.contains("back to the table")
  expect screen.contains("u b  undo, or bring back your best table")
  expect screen.contains("r    start this mission over (press twice)")
  expect screen.starts_with("One Table to Orbit") and not screen.contains("…")
}

// ## The terminal's size

test "a small terminal is told what it needs, and takes no edits unseen" {
  driver = Driver("xq", size: each((79, 24), (80, 19)))
  expect driver.app.game.rows().size == 4 and driver.has_quit()
  expect Driver(size: (79, 24)).screen().contains("at least 80 by 20")
}

test "the longest table fits any terminal" {
  size = each((80, 20), (81, 23), (300, 90))
  screen = Driver("l0\rhjxxx999aaaaaa" + "999\rk".repeat(7), size: size).screen()
  expect screen.contains("7  99:54 999s") and screen.count("✗ escapes") == 3
}

test "no keys break the screen" (choices: [u8; 16]) {
  var driver = Driver()
  for choice in choices {
    events = driver.active_events().filter(event => event != :key(:char('q'), :plain))
    driver.send(events[choice % events.size])
    expect not driver.screen().contains("…")
  }
}
