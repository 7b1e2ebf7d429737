import ./parks { key_of }
import ./sample

test "the heading names one, two or three seasons, or the whole year" {
  expect heading([:winter]) == "A key for winter"
  expect heading([:summer, :autumn]) == "A key for summer and autumn"
  expect heading([:spring, :summer, :autumn]) == "A key for spring, summer and autumn"
  expect heading(Season.all) == "A key for all year"
}

test "the sample's summer key serves spring and autumn, but its leaves rule out winter" {
  key = key_of(sample.park, :summer)
  expect Season.all.map(season => obstacle(key, season)?.number) == [none, none, none, some(4)]
  expect seasons(key, :summer, []) == [:summer]
  expect seasons(key, :summer, [:winter, :autumn, :spring]) == [:spring, :summer, :autumn]
}

test "an empty key serves no other season" {
  expect seasons(key_of(sample.park, :winter), :winter, Season.all) == [:winter]
}
