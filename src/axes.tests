import ./samples { from_millionths }
import ./wording

fn pool(from: Chance, to: Chance, right: Size) -> Pool { Pool { from, to, count: 1000, right } }

test "the vertical axis holds the ideal and the pools in view, even one that only touches it" {
  shown = [pool(0.1, 0.3, 120), pool(0.4, 0.6, 350), pool(0.8, 0.8, 851), pool(0.9, 1, 1000)]
  cases: List<(Chance, Chance, Chance, Chance)> = [
    (0, 1, 0, 1),
    (0.3, 0.35, 0.1, 0.35),
    (0.300000000000001, 0.35, 0.3, 0.35),
    (0.5, 0.501, 0.35, 0.55),
    (0.66, 0.8, 0.65, 0.9),
    (0.66, 0.799999999999999, 0.65, 0.8),
  ]
  (from, to, low, high) = each(cases)
  expect vertical(View { from, to }, shown) == View { from: low, to: high }
}

fn labels(from: Chance, to: Chance) -> Text {
  ticks(View { from, to }).map(wording.percent).join(" ")
}

expect labels(0, 1) == "0% 20% 40% 60% 80% 100%"
expect labels(0.8, 1) == "80% 85% 90% 95% 100%"
expect labels(0.895, 0.905) == "89.5% 90% 90.5%"
expect labels(0.12345, 0.12445) == "12.36% 12.38% 12.4% 12.42% 12.44%"

type Start = Int where 0 <= it <= 999_000
type Digits = Int where 1000 <= it <= 9999

test "ticks are in view, well apart, and just what their labels say" (
  start: Start,
  digits: Digits,
) {
  from = from_millionths(start)
  view = View { from, to: min(from + from_millionths(digits * each(1, 10, 100)), 1) }
  marks = ticks(view)
  expect marks.size >= 2 and marks.all(mark => view.from <= mark <= view.to)
  expect marks.all(mark => wording.percent(mark) == wording.exact_percent(mark))
  for i in 1..marks.size { expect (marks[i] - marks[i - 1]) * 8 >= view.to - view.from }
}
