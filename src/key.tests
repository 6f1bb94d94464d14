import ./chart_checks { ends_for, grouped_chart }
import ./model { GroupedModel, Plan }
import ./svg_reader { positions }

test "the title and the key come once, and the key covers every panel" (
  plan: Plan,
  seed: u64,
  span: Span,
) {
  asked: Span? = each(none, span)
  all = grouped_chart(GroupedModel(plan, seed).csv, asked)
  first = positions(all, "panel")[0]
  for (words, is_wanted) in [
    ("days attended as a share", true),
    ("a dashed line ends", not positions(all, "same-mix").is_empty()),
    ("dotted curves join", not positions(all, "merger").is_empty()),
    ("the scales differ", positions(all, "panel").size > 1 and asked is none),
    ("the panels share one scale", positions(all, "panel").size > 1 and asked is not none),
  ] {
    expect all[..first].count(each => each.text.starts_with(words)) == if is_wanted { 1 } else { 0 }
    expect not all[first..].any(each => each.text.starts_with(words))
  }

  expect all.count(each => each.tag.get("font-size") == "22") == 1
}

test "the key says just when the scale was widened, and how far" (
  plan: Plan,
  seed: u64,
  span: Span,
) {
  made_up = GroupedModel(plan, seed)
  ends = ends_for(span, made_up.panels().flat_map(panel => panel.lines))
  (low, high) = (ends.0 / 10, ends.1 / 10)
  remark = "the scale was widened to hold every rate. it runs from {low}% to {high}%, "
    + "and not from {span.low}% to {span.high}% as asked."
  all = grouped_chart(made_up.csv, span)
  key = all[..positions(all, "panel")[0]].map(each => each.text).join(" ")
  expect key.contains(remark) == (low < span.low or high > span.high)

  // The ends that it names would have done.
  asked: Span? = each(none, Span { low, high })
  expect not grouped_chart(made_up.csv, asked).any(each => each.text.contains("widened"))
}
