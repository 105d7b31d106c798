import test_tabs { css, open_tab }

with test_tabs

test "each horse's line has its riders in order, and the points that they add up to" {
  tab = open_tab("/")
  expect tab.texts(css(".timeline .horse b")) == [
    "Bramble", "Clover", "Domino", "Fern", "Juniper", "Maple", "Otter", "Pip", "Raven", "Toffee",
  ]
  expect tab.texts(css(".track")) == [
    "Noor Helen", "Day off", "Marcus", "Ines", "Priya Yusuf", "Freya", "Elsie", "Poppy Mia",
    "Tomas Tomas", "Arlo Theo",
  ]
  expect tab.texts(css("li .used")) == [
    "165 of 360 pts", "0 of 300 pts", "120 of 360 pts", "120 of 400 pts", "255 of 400 pts",
    "135 of 420 pts", "240 of 420 pts", "135 of 300 pts", "375 of 400 pts", "135 of 300 pts",
  ]
}

test "Raven's jumping, rest and allowance are drawn to scale" {
  tab = open_tab("/")
  raven = ".timeline li:nth-child(9)"
  expect tab.texts(css(".hours span")) == ["09", "10", "11", "12", "13", "14", "15", "16"]

  // The track is the 480 minutes from 09:00. The lesson is at 14:30, and the rest lasts 45 minutes.
  track = tab.bounding_box(css("{raven} .track"))
  spans = tab.bounding_boxes(css("{raven} .track > *")).map(
    box => (
      ((box.x - track.x) / track.width * 480.0).round(),
      (box.width / track.width * 480.0).round(),
    )
  )
  expect spans[2..] == [(330.0, 60.0), (390.0, 45.0)]

  gauge = tab.bounding_box(css("{raven} .gauge"))
  parts = tab.bounding_boxes(css("{raven} .gauge span"))
  expect parts.map(box => (box.width / gauge.width * 400.0).round()) == [135.0, 240.0]
}
