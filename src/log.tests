import ./helpers { arrival, event, sample_rules, switch, waiver }

const header = "client,entry,what,account,issuer,period,note\n"

fn load(lines: Str) -> Log { Log(sample_rules(), rows.parse("{header}{lines}")) }

test "rows in any order are gathered by client and account" {
  log = load("""
    LEE,arrival,w-2,,Acme,2025,
    lee,event,left-job, ACME ,,2026-03-31,
    ,,,,,,
    lee,client,Ann Lee,,,,
    lee,waiver,W-2,acme,,2026..,agreed
    lee,arrival,1098,Elm St,Acme,2025,
    lee,switch,1098,elm st,Rocket,2026-05-10,Acme
    """)

  client = log.client("Lee")
  expect client.name == "Ann Lee"
  expect client.accounts.map(account => account.name.text) == ["Acme", "Elm St"]
  expect client.accounts[0].arrivals
    == [Arrival { ..arrival("W-2", "Acme", "2025"), unassigned_row: 2 }]
  expect client.accounts[1].arrivals == [arrival("1098", "Acme", "2025")]
  expect client.accounts[0].events == [event("left-job", "2026-03-31", row: 3)]
  expect client.accounts[0].waivers == [waiver("W-2", none, "2026..")]
  expect client.accounts[1].switches == [switch("1098", "Acme", "Rocket", "2026-05-10", row: 8)]
}

test "a spreadsheet's file is read, with its columns in any order" {
  text =
    "\u{feff}Note,Mine,Period,Issuer,Account,What,Entry,Client\r\n,x,,,,\"Lee, Ann\",Client,lee\r\n"
  expect Log(sample_rules(), rows.parse(text)).client("lee").name == "Lee, Ann"
  expect rows.parse("client,entry\n") fails BadRow { number: 1, message: "there's no column what" }
}

fn is_refused(line: Str, start: Str) -> Bool {
  _ = load("lee,client,Ann Lee,,,,\n{line}") catch BadRow(e) {
    return e.number == 3 and e.message.starts_with(start)
  }

  false
}

test "a row that makes no sense is refused, and never skipped" {
  expect is_refused("lee,client,Bo Lee,,,,", "the id lee belongs to Ann Lee")
  expect is_refused("../x,client,X,,,,", "a client's id is")
  expect is_refused("bo,client,,,,,", "the client's name is blank")
  expect is_refused("lee,paper,W-2,,Acme,2026,", "the entry \"paper\" isn't one of client, ")
  expect is_refused("le,arrival,W-2,,Acme,2026,", "no client has the id \"le\"")
  expect is_refused("lee,arrival,W2,,Acme,2026,", "rules.txt has no paper \"W2\". It has W-2, ")
  expect is_refused("lee,arrival,W-2,Acme,,2026,", "the issuer is blank")
  expect is_refused("lee,arrival,W-2,,Acme,Mar-26,", "\"Mar-26\" isn't a period")
  expect is_refused("lee,arrival,W-2,,Acme,2026..,", "\"2026..\" isn't a period")
  expect is_refused("lee,event,quit,Acme,,2026-01-01,", "rules.txt has no event \"quit\"")
  expect is_refused("lee,event,left-job,Acme,,2026,", "\"2026\" isn't a date")
  expect is_refused("lee,event,left-job,,Acme,2026-01-01,", "the account is blank")
  expect is_refused("lee,waiver,W-2,Acme,,2026,", "the reason is blank")
  expect is_refused("lee,waiver,W-2,Acme,,..2026,lost", "\"..2026\" isn't a period")
  expect is_refused("lee,departure,,,,26,", "\"26\" isn't a year")
}

test "a switch that makes no sense is refused" {
  expect is_refused("lee,switch,1099-S,Home,Oak,2026-05-10,Ash", "1099-S comes only once")
  expect is_refused(
    "lee,switch,1098,Home,Oak,2026-05-10,OAK",
    "the old and the new issuer are both",
  )
  expect is_refused("lee,switch,1098,Home,Oak,2026-05-10,", "the old issuer is blank")
  expect is_refused("lee,switch,1098,Home,,2026-05-10,Ash", "the new issuer is blank")
  expect is_refused("lee,switch,1098,,Oak,2026-05-10,Ash", "the account is blank")
  expect is_refused("lee,switch,1098,Home,Oak,2026-05,Ash", "\"2026-05\" isn't a date")
}

test "of two switches that start and stop an issuer on one day, the later row is bad" {
  (first, second) =
    each(("Oak,2026-05-10,Ash", "Elm,2026-05-10,Oak"), ("Elm,2026-05-10,Oak", "Oak,2026-05-10,Ash"))
  start = "lee,client,Ann Lee,,,,\nlee,switch,1098,Home,{first}\nlee,switch,1098,Home,{first}\n"
  expect load("{start}lee,switch,1098,HOME,{second}") fails BadRow {
    number: 5,
    message: "that clashes with row 3. Oak would both start and stop on one day",
  }

  _ = load(
    "{start}lee,{each("switch,1098,Flat", "switch,K-1,Home", "undone switch,1098,Home")},{second}"
  )
}
