expect parse("-10,-20,-10,300") == Region { left: -10, top: -20, right: -10, bottom: 300 }
expect parse("-2147483648,0,2147483647,0") is not none

test "a malformed region is refused" {
  for text in ["", "1,2,3", "1,2,3,4,5", "1,2,3,4,", "1,,3,4", "1,2,3,4.0", "1, 2,3,4", "*,2,3,4"] {
    expect parse(text) is none
  }

  expect parse(each("2,0,1,0", "0,2,0,1", "0,0,0,2147483648", "-2147483649,0,0,0")) is none
}

test "a mark touches just the pixels that it covers" {
  place = Place { h: 0, v: 0, hh: 94, vv: 42 }
  for across in i32(90)..112 {
    for down in i32(38)..46 {
      pixel = Region { left: across, top: down, right: across, bottom: down }
      expect pixel.touches(place, none) == (across == 94 and down == 42)
      expect pixel.touches(place, PixelSize { width: 14, height: 2 })
        == (94 <= across <= 107 and 41 <= down <= 42)
    }
  }
}

test "a rule touches a region that it surrounds, even from beyond 32 bits" {
  far = i128(1) << 80
  origin = Region { left: 0, top: 0, right: 0, bottom: 0 }
  place = Place { h: 0, v: 0, hh: -far, vv: far }
  expect origin.touches(place, PixelSize { width: 2 * far, height: 2 * far })
  expect not origin.touches(place, none)
}
