import ../../share/support { day }

fn dates(interval: Interval, first: Str) -> Text? {
  series = Series { amount: 10, count: 3, interval, first: day(first) }
  (try series.installments()).map(it => "{it.due}").join(" ")
}

expect dates(:month, "2027-01-31") == "2027-01-31 2027-02-28 2027-03-31"
expect dates(:quarter, "2027-11-30") == "2027-11-30 2028-02-29 2028-05-30"
expect dates(:week, "2027-12-20") == "2027-12-20 2027-12-27 2028-01-03"
expect dates(:month, "9999-11-01") is none
