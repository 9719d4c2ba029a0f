import ../share/bars { between, label_all }

pub fn change_of(kind: ChangeKind, first: Int, last: Int) -> BarChange {
  BarChange { kind, bars: between(first, last) }
}

fn after(kind: ChangeKind, first: Int, last: Int) -> Text {
  label_all(change_of(kind, first, last).move([between(5, 8), between(11, 14)]))
}

expect after(:inserted, 5, 6) == "Bars 7–10 and 13–16"
expect after(:inserted, 8, 8) == "Bars 5–7, 9 and 12–15"
expect after(:inserted, 15, 20) == "Bars 5–8 and 11–14"
expect after(:inserted, 1, 987) == "Bars 992–995 and 998–999"
expect after(:inserted, 1, 995) == "No bars"
expect after(:cut, 3, 6) == "Bars 3–4 and 7–10"
expect after(:cut, 6, 7) == "Bars 5–6 and 9–12"
expect after(:cut, 9, 10) == "Bars 5–12"
expect after(:cut, 5, 14) == "No bars"

test "a bar is traced back past a cut that was restored, but not past one that stood" {
  (cut, restored) = (change_of(:cut, 3, 4), change_of(:restored, 3, 4))
  expect number_before([change_of(:inserted, 1, 2), cut, restored], 4) == 2
  expect number_before([cut, change_of(:inserted, 3, 4)], 4) is none
  expect number_before([cut, cut, restored], 4) == 6
}

test "a bar that was pushed past the last possible one doesn't come back" {
  changes = [change_of(:inserted, 1, 2), change_of(:cut, 1, 2)]
  expect number_before(changes, 997) == 997 and number_before(changes, 998) is none
}
