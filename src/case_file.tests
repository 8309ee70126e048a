const smallest = """
  \{"rules": \{"roles": \{"boss": "client"}},
   "people": [\{"id": "ann", "name": "Ann", "roles": [\{"role": "boss", "from": "2020-01-01"}]}],
   "messages": [\{"id": "m1", "date": "2025-03-01", "from": "ann", "bcc": ["ann"], "body": "Hi"}]}
  """

test "a case file is read from JSON" {
  file = parse(smallest)
  expect file.rules.roles.get("boss") == :client and file.messages[0].bcc == ["ann"]
}

test "a misspelled field or an impossible date is refused" {
  expect parse(smallest.replace("bcc", "bc")) fails json.Error { .. }
  expect parse(smallest.replace("03-01", "02-30")) fails json.Error { path: "messages[0].date", .. }
}
