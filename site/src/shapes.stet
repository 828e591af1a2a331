// Outlines to start from.
import vectors { vec2 }
import ./grid { Point, tray_size }
import ./outline { Outline }

pub table Shape | title: Str {
  heart         | "Heart"
  cat           | "Cat"
  initial       | "Initial"
  butterfly     | "Butterfly"
  moon          | "Moon"
  star          | "Star"
}

pub fn Shape.outline(self) -> Outline {
  corners = match self {
    :heart => mirrored(
      "500,305 565,232 645,192 730,190 805,228 855,300 868,390 840,490 770,600 655,725 500,850"
    )
    :cat => points(
      "238,105 338,190 412,186 515,120 520,262 512,335 462,402 560,470 632,580 660,700 650,805 712,775 738,695 715,590 735,490 810,425 895,452 842,530 832,590 858,705 812,835 700,885 240,885 248,835 292,808 262,660 262,530 308,412 238,352 215,265"
    )
    :initial => points(
      "215,170 395,170 395,425 595,170 815,170 560,480 835,830 610,830 395,548 395,830 215,830"
    )
    :butterfly => mirrored(
      "500,455 590,310 715,212 850,180 905,245 880,385 810,480 715,525 800,600 812,710 745,800 640,790 555,690 500,545"
    )
    :moon => points(
      "590,140 490,215 432,320 425,440 470,552 560,632 675,665 860,610 770,752 645,842 495,870 345,835 222,742 150,608 140,455 195,312 303,202 445,143"
    )
    :star => mirrored("500,120 629,357 895,407 709,603 744,871 500,755")
  }

  Outline.of(corners) else panic("a built-in shape isn't simple")
}

// Reads points that are written as for an SVG polygon.
fn points(text: Str) -> List<Point> {
  text.words().list().map(pair => {
    numbers = pair.split(',').list().filter_map(number => number.to_float())
    Point.near(vec2(numbers[0], numbers[1]))
  })
}

// A whole shape from its right half, which begins and ends on the tray's center line.
fn mirrored(right_half: Str) -> List<Point> {
  right = points(right_half)
  left = right[1..right.size - 1].map(
    point => Point.near(vec2(tray_size - point.place().x, point.place().y))
  )
  right + left.reversed()
}
