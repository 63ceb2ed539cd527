import ./ground
import ./samples { cart, rocker_bogie }

test "a finisher's bar reaches the end, and another's is crossed where it stopped" {
  // The bogie runs out of travel on the way down the step, with its front axle near x = 550.
  result = race.race([rocker_bogie(), cart()], ground.parse("0,0 500,0 500,-60 1000,-60"), 2.0)
  svg = draw(result, Timeline { length: 3000.0, seconds: 9.0 }, 100.0).into_text()
  (first, some(second)) = svg.cut_text("color-1") else panic("there should be two bars")
  expect first.contains("transform='scale(100,1)'") and not first.contains("cross")
  expect second.contains("transform='scale(54.") and second.contains("cross")
}
