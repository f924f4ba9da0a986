import ./pools { Chance, whole }
import ./verdict { Range }

// None of the answers is right, so the shortfall is what was expected.
fn all_wrong(predicted: Chance, count: Size) -> Figures {
  range = Range { from: predicted, to: predicted }
  Figures { range, count, right: 0, predicted: i128(predicted.units) * count, luck: 0 }
}

fn texts(lines: [Line]) -> List<Text> { lines.map(line => line.text) }

test "the three ranges of greatest shortfall are listed, with the lower first in a tie" {
  // The second and the last tie once they're rounded.
  ranges = [
    all_wrong(0.1, 2000),
    all_wrong(0.2, 2000),
    all_wrong(0.5, 900),
    all_wrong(0.80001, 500),
  ]
  expect texts(greatest(ranges, [])) == [
    "The 3 ranges of greatest shortfall, out of 4",
    "50%: 900 answers, shortfall 450.0",
    "20%: 2,000 answers, shortfall 400.0",
    "80%: 500 answers, shortfall 400.0",
  ]
}

test "every range is listed if there are at most three" {
  count = each(0..=3)
  ranges = [all_wrong(0.1, 10), all_wrong(0.2, 10), all_wrong(0.3, 10)]
  expect greatest(ranges[..count], []).count(line => line.tone is :warning) == count
}

test "no line is too long, even with the longest label and hundreds of millions of answers" {
  count = 680_000_000
  range = Range { from: 0.412345678901234, to: 0.899999999999999 }
  size = Figures {
    range,
    count,
    right: each(0, count),
    predicted: i128(whole / 2) * count,
    luck: 26_076.8,
  }

  neighbor = Strip { from: 0.9, to: 0.9, low: 0, fitted: 0, high: 1 }
  lines = totals(size) + greatest([size], [neighbor])
  expect lines.all(line => line.text.size <= longest_line)
  expect lines[4].text == "41.2345678901234% to 89.9999999999999%:"
  expect lines[5].text.starts_with("680,000,000 answers, shortfall ")
}
