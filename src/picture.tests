import ./advice { advice_for }
import ./samples { wooden_layout }
import ./survey { Survey, open_ends_of }

fn picture_of(lines: Str) -> Text {
  layout = wooden_layout(lines)
  draw(layout, open_ends_of(layout), advice_for(layout, 4, 3))
}

test "a closed layout has one panel and no rings" {
  picture = picture_of("lay 8*E:left")
  expect picture.count("<use ") == 1 and picture.contains(">As laid: closes exactly<")
  expect picture.count("<circle") == 0
}

test "each bridge has a panel, and only ends that stay open have rings" {
  picture = picture_of("lay 4*E:left D 4*E:left; spare D 2*A1")
  expect picture.count("<use ") == 3 and picture.count("<circle") == 2
  expect picture.contains(">Suggestion: from 1a lay D<")
  expect picture.contains(">One bridge: from 1a lay 2*A1<") and picture.contains(">11 A1<")
}

test "the picture says when there are too many bridges to draw" {
  picture = picture_of("lay A; skip D; ".repeat(42) + "spare 41*D")
  expect picture.count("<use ") == 42 and picture.contains("(40 of 41 single bridges are drawn)")
}

test "a piece that the file lifts isn't drawn, and the others keep their numbers" {
  picture = picture_of("lay A D A; lift 2; spare 2*A1")
  expect not picture.contains(">2 D<") and picture.contains(">3 A<") and picture.contains(">4 A1<")
}

fn lifted_picture_of(lines: Str) -> Text {
  layout = wooden_layout(lines)
  survey = Survey.of(layout.ends())
  draw(layout, survey.open, advice_for(layout, 4, 3).with_lifting(layout, survey, 1))
}

test "the suggestion's lifted pieces are faint in its panel, and in no other" {
  picture = lifted_picture_of("lay A1 4*E:left A 4*E:left; spare A")
  [before, suggestion] = picture.split_text(">Suggestion: lift 1 piece, then from 2a lay A<")
    else panic("there's one suggestion")
  expect before.contains(">1 A1<")
    and before.count("<circle") == 2
    and not before.contains("opacity")

  (faint, some(solid)) = suggestion.cut_text("</g>") else panic("the faint pieces are a group")
  expect faint.contains(`<g opacity="0.3">`)
    and faint.contains(">1 A1<")
    and faint.count("<text") == 1
  expect solid.contains(">2 E<") and solid.contains(">11 A<") and solid.contains(">2a<")
  expect not solid.contains(">1 A1<") and not suggestion.contains("<use ")
  expect suggestion.count("<circle") == 0
}

test "a suggestion that only lifts has a panel" {
  expect lifted_picture_of("lay 2*A 4*E:left A 4*E:left").contains(">Suggestion: lift 1 piece<")
}

test "north is up" { expect picture_of("lay 4*E:left").contains(`cy="-404.00"`) }

test "a piece's name can't add markup" {
  expect picture_of("piece <b>& straight 5; lay <b>&").contains(">1 &lt;b&gt;&amp;<")
}
