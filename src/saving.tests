import ./advice { advice_for }

fn saved(source: Str) -> Text {
  layout = reader.parse(source)
  layout_file(source, layout, advice_for(layout, 1, 1).plan)
}

const seven_curves = "piece E curve 202 left\nlay 7*E:left\n"

test "the owner's lines are kept as they were, less the spare lines" {
  source = """
    \u{feff}# spare E, in the attic
    piece E  curve 202 left
    \t spare 2*E  # in the box

    piece spare straight 5
      lay 7*E:left # spare E
    spare spare
    # That's all.
    """
  expect saved(source) == """
    \u{feff}# spare E, in the attic
    piece E  curve 202 left

    piece spare straight 5
      lay 7*E:left # spare E
    # That's all.
    from 1a lay E:right  # joins 7b
    spare E spare

    """
}

test "there's no spare line if nothing is left" {
  expect saved("{seven_curves}spare E") == "{seven_curves}from 1a lay E:right  # joins 7b\n"
}

test "the added lines end as the owner's do" {
  source = "{seven_curves}{each("", "own 7*E\n")}spare 2*E\n"
  expect saved(source.replace("\n", "\r\n")) == saved(source).replace("\n", "\r\n")
}

test "any number of spares reads back" {
  extra = each(0, 1, 2, 999, 1000)
  layout = reader.parse(saved("{seven_curves}spare 1000*E 1000*E\nspare {extra}*E"))
  expect layout.kinds[0].spare == 1999 + extra and layout.laid_count() == 8
}

const last_curve = "from 1a lay E:right  # joins 7b\n"

test "own lines are kept, and their spares aren't written again" {
  source = "{seven_curves}own {each(8, 9, 1000)}*E  # two boxes\n"
  expect saved(source) == source + last_curve
  expect saved("{source}spare 3*E\n") == "{source}{last_curve}spare 3*E\n"
}

test "a borrowed piece that's laid moves from the spare line to an own line" {
  source = "{seven_curves}own 7*E\n"
  expect saved("{source}spare 3*E\n")
    == "{source}{last_curve}own E  # borrowed, and now laid\nspare 2*E\n"
}
