fn light_of(colors: [Int]) -> Light {
  var light = Light { red: [0; lanes], green: [0; lanes], blue: [0; lanes] }
  for lane, color in colors {
    light.red[lane] = Level(color >> 16)
    light.green[lane] = Level((color >> 8) & 255)
    light.blue[lane] = Level(color & 255)
  }

  light
}

test "too much light and too little both count as wrong" {
  var sheet = Sheet { in_reach: 3, groups: [0; lanes] }
  sheet.wrong_light[1] = 1
  sheet.all_light[1] = 1
  var tally = Tally {}
  tally.compare(light_of([0x102030, 0]), light_of([0x301030, 0x000005]))
  sheet.add(tally)
  expect sheet.wrong_light[..2] == [0x30, 6] and sheet.all_light[..2] == [0x80, 6]
}
