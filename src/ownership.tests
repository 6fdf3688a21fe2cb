import ./samples { of_years }

fn inherited(terms: Str, passed: [(EntityId, Experience)]) -> Holdings {
  json.decode<Terms>(terms).inheritances(Map.of_pairs(passed))
}

test "an acquisition passes on every year" {
  years = of_years([(2021, 10, 1), (2022, 20, 2)])
  terms = `{"rule":"acquisition","predecessor":"a","successor":"b"}`
  expect inherited(terms, [("a", years)]) == only("b", years)
}

test "a merger adds up its predecessors, year by year" {
  terms = `{"rule":"merger","predecessors":["a","b"],"successor":"c"}`
  passed = inherited(terms, [
    ("a", of_years([(2021, 10, 1), (2022, 20, 2)])),
    ("b", of_years([(2022, 5, 7)])),
  ])
  expect passed == only("c", of_years([(2021, 10, 1), (2022, 25, 9)]))
}

test "a partial sale gives each successor its share" {
  terms = `{"rule":"partial_sale","predecessor":"a","shares":{"a":62.5,"b":37.5}}`
  passed = inherited(terms, [("a", of_years([(2022, 1000, 0.03)]))])
  expect passed.size == 2
  expect passed.get("a") == of_years([(2022, 625, 0.02)])
    and passed.get("b") == of_years([(2022, 375, 0.01)])
}

test "an odd cent goes to the first id, in whichever order equal shares are written" {
  terms = each(
    `{"rule":"partial_sale","predecessor":"a","shares":{"b":50,"c":50}}`,
    `{"rule":"partial_sale","predecessor":"a","shares":{"c":50,"b":50}}`,
  )

  expect inherited(terms, [("a", of_years([(2022, 0.01, 0)]))]).get("b")
    == of_years([(2022, 0.01, 0)])
}

test "a new start passes on nothing" {
  terms = `{"rule":"new_start","predecessor":"a","successor":"b"}`
  expect inherited(terms, [("a", of_years([(2022, 10, 1)]))]) == only("b", of_years([]))
}

test "a transfer empties the predecessor, and adds to what the successor had" {
  var carried: Holdings =
    Map.of_pairs([("a", of_years([(2022, 10, 1)])), ("b", of_years([(2022, 5, 0)]))])
  terms = json.decode<Terms>(`{"rule":"acquisition","predecessor":"a","successor":"b"}`)
  expect terms.transfer(edit carried) == only("b", of_years([(2022, 10, 1)]))
  expect carried == only("b", of_years([(2022, 15, 1)]))
}

test "a seller is left with just the share that it keeps" {
  var carried = only("a", of_years([(2022, 100, 10)]))
  terms = json.decode<Terms>(`{"rule":"partial_sale","predecessor":"a","shares":{"a":70,"b":30}}`)
  _ = terms.transfer(edit carried)
  expect carried.get("a") == of_years([(2022, 70, 7)])
    and carried.get("b") == of_years([(2022, 30, 3)])
}

test "terms that make no sense can't be read" {
  terms = each(
    `{"rule":"gift","predecessor":"a","successor":"b"}`,
    `{"rule":"acquisition","predecessor":"a","successor":"a"}`,
    `{"rule":"new_start","predecessor":"a","successor":"a"}`,
    `{"rule":"merger","predecessors":["a"],"successor":"c"}`,
    `{"rule":"merger","predecessors":["a","a"],"successor":"c"}`,
    `{"rule":"merger","predecessors":["a","b"],"successor":"a"}`,
    `{"rule":"partial_sale","predecessor":"a","shares":{}}`,
    `{"rule":"partial_sale","predecessor":"a","shares":{"b":100}}`,
    `{"rule":"partial_sale","predecessor":"a","shares":{"b":60,"c":39.99}}`,
    `{"rule":"partial_sale","predecessor":"a","shares":{"b":60,"c":40.01}}`,
    `{"rule":"partial_sale","predecessor":"a","shares":{"b":60,"c":40,"d":0}}`,
    `{"rule":"partial_sale","predecessor":"a","shares":{"b":60,"c":60,"d":-20}}`,
    `{"rule":"partial_sale","predecessor":"a","shares":{"b":60,"c":40,"c":40}}`,
  )

  expect json.decode_strict<Terms>(terms) fails json.Error { .. }
}
