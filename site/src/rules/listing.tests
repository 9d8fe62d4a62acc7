import ./helpers { codes, finished_shirts, give, named }

test "a listing has each offered variant with its own values" {
  var draft = finished_shirts()
  give(edit draft, :price, "L", "60")
  give(edit draft, :weight, "L Blue", "250 g")
  draft.offers.set(named(draft, "M Red"), false)
  items = complete(draft)?.items else panic("nothing is wrong")
  expect items.map(item => item.price) == [5000, 5000, 5000, 6000, 6000]
  expect items.map(item => item.weight) == [200, 200, 200, 200, 250]
  expect items.map(item => item.barcode % 100) == [17, 24, 48, 55, 62]
}

test "there's no listing while anything is wrong" {
  var draft = finished_shirts()
  match each(0..5) {
    0 => draft.title = " "
    1 => draft.offers.set([], false)
    2 => give(edit draft, :barcode, "L Blue", codes[0])
    3 => give(edit draft, :weight, "", "")
    else => give(edit draft, :price, "S", "0")
  }

  expect complete(draft) is none
}

test "a buyer isn't shown a barcode that an unfinished variant has too" {
  var draft = finished_shirts()
  give(edit draft, :barcode, "L Blue", codes[0])
  give(edit draft, :price, "L", "dear")
  all_rows = rows_of(draft)
  expect ready_items(all_rows, problems.find(all_rows)).map(item => item.barcode % 100)
    == [24, 31, 48]
}
