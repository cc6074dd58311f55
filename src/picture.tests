import ./floor { Floor }
import ./samples { wooden_layout }
import ./survey { Survey }

fn picture_of(lines: Str) -> Text {
  layout = wooden_layout(lines)
  open = Survey.of(layout.ends()).open
  draw(layout, open, Advice.of(layout, Floor.of(layout), open, 4, 3))
}

test "a closed layout has one panel and no rings" {
  picture = picture_of("lay 8*E:left")
  expect picture.count("<use ") == 1 and picture.contains(">As laid: closes exactly<")
  expect picture.count("<circle") == 0
}

test "each bridge has a panel, and only ends that stay open have rings" {
  picture = picture_of("lay 4*E:left D 4*E:left; spare D 2*A1")
  expect picture.count("<use ") == 3 and picture.count("<circle") == 2
  expect picture.contains(">Suggestion: from 1a lay D<")
  expect picture.contains(">One bridge: from 1a lay 2*A1<") and picture.contains(">11 A1<")
}

test "the picture says when there are too many bridges to draw" {
  picture = picture_of("lay A; skip D; ".repeat(42) + "spare 41*D")
  expect picture.count("<use ") == 42 and picture.contains("(40 of 41 single bridges are drawn)")
}

test "a piece that the file lifts isn't drawn, and the others keep their numbers" {
  picture = picture_of("lay A D A; lift 2; spare 2*A1")
  expect not picture.contains(">2 D<") and picture.contains(">3 A<") and picture.contains(">4 A1<")
}

test "north is up" { expect picture_of("lay 4*E:left").contains(`cy="-404.00"`) }

test "a piece's name can't add markup" {
  expect picture_of("piece <b>& straight 5; lay <b>&").contains(">1 &lt;b&gt;&amp;<")
}
