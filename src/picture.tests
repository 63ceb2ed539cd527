import ./design_file
import ./ground
import ./samples { cart }

test "every lane shows the one ground, whose points aren't rounded" {
  course = ground.parse("0,0 200.123456,0 200.123456,110 900,110")
  svg = draw(race.race(design_file.parse(samples.club), course, 5.0))
  expect svg.count(" 0,0 200.123456,0 200.123456,110 900,110 ") == 1
  expect svg.count("<use href='#ground'/>") == 4 and svg.count("class='bubble'") == 4
}

test "lanes are in the order of the ranking, and a stop is named and ringed" {
  low = Design {
    ..cart(),
    name: "Low",
    body: [point(-140.0, 40.0), point(140.0, 40.0), point(0.0, 160.0)],
  }

  svg = draw(race.race([low, cart()], ground.parse("70,0 70,41 70,0 900,0"), 2.0))
  (first, some(second)) = svg.cut_text(">2. Low<") else panic("Low should be second")
  expect first.contains(">1. Cart<")
    and first.contains(">finished<")
    and not first.contains("<circle class='spot'")
  expect second.contains(">scrape: belly at x = 70<") and second.contains("<circle class='spot'")
}

test "a design's name can't add markup" {
  svg = draw(race.race([Design { ..cart(), name: "<script>&\u{1}" }], ground.parse("0,0 9,0"), 2.0))
  expect svg.contains("1. &lt;script&gt;&amp;") and not svg.contains("\u{1}")
}

test "a long name is shortened to fit its panel" {
  rover = Design { ..cart(), name: "Cart with a much longer name" }
  expect draw(race.race([rover], ground.parse("0,0 9,0"), 2.0))
    .contains("1. Cart with a much longe…<")
}
