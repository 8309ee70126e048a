// These tests run the real main on a simulated machine.
import csv
import json
import server/scenarios { CommandResult, run_command }
import ./case_file { Quote }
import ./tests/support/samples { case_of, mail, on, quote, quoting, with_tag }

fn small_case() -> Text {
  json.encode(case_of([
    mail("m1", "lee", "ann", "Do not sign.", :legal_advice),
    with_tag(mail("m2", "lee", "ann", "Lunch? Admit nothing."), :legal_advice, "Admit nothing"),
    mail("m3", "ann", "bob", "Sales are up."),
    mail("m4", "lee", "bob", "Call me.", none),
  ]))
}

fn with_tool(scene: fn()) {
  scenarios.run(main, autostart: false, files: [("case", small_case())], scene)
}

fn lines(each: [Str]) -> Text { each.join("\n") + "\n" }

test "screen prints a proposal for each document" with scenarios {
  with_tool(() => {
    expect run_command("screen case").stdout == lines([
      `{"id":"m1","action":"withhold","grounds":[{"ground":"legal_advice","source":"m1"}],"concerns":[],"in_title":[],"in_body":[{"start":0,"end":12}]}`,
      `{"id":"m2","action":"redact","grounds":[{"ground":"legal_advice","source":"m2"}],"concerns":[],"in_title":[],"in_body":[{"start":7,"end":21}]}`,
      `{"id":"m3","action":"produce","grounds":[],"concerns":[],"in_title":[],"in_body":[]}`,
      `{"id":"m4","action":"review","grounds":[],"concerns":[{"kind":"doubtful","reason":"untagged"}],"in_title":[],"in_body":[{"start":0,"end":8}]}`,
    ])
    expect run_command("screen -", input: small_case()) == run_command("screen case")
  })
}

test "log prints the log, and says how many documents it leaves out" with scenarios {
  with_tool(() => {
    result = run_command("log case")
    expect csv.rows(result.stdout, ',').map(cells => cells.join(",")) == [
      "document,attached to,date,from,to,cc,bcc,treatment,grounds,subject",
      "m1,,2025-03-04,Lee Chen (counsel),Ann Roy (client),,,withheld,Confidential legal advice,",
      "m2,,2025-03-04,Lee Chen (counsel),Ann Roy (client),,,redacted,Confidential legal advice,",
    ]
    expect result.stderr == "privilege: documents left out until a lawyer reviews them: 1\n"
    expect result.exit_code == 0
  })
}

test "produce prints the cleared text" with scenarios {
  with_tool(() => {
    expect run_command("produce case") == CommandResult {
      stdout: lines([
        `{"id":"m2","title":"","body":"Lunch? [REDACTED]"}`,
        `{"id":"m3","title":"","body":"Sales are up."}`,
      ]),
      stderr: "privilege: documents left out until a lawyer reviews them: 1\n",
    }
  })
}

test "a mistake in the case file, or a file that's missing, prints only a message" with scenarios {
  with_tool(() => {
    expect run_command("screen -", input: small_case().replace(`"m2"`, `"m1"`))
      == CommandResult { exit_code: 1, stderr: "privilege: two documents have the id m1\n" }
    expect run_command("screen -", input: "[]").exit_code == 1
    expect run_command("screen x")
      == CommandResult { exit_code: 2, stderr: "privilege: \"x\": no such file or folder\n" }
  })
}

test "a misspelled field is refused by its name, since it could hide an outsider" with scenarios {
  with_tool(() => {
    result = run_command("log -", input: small_case().replace(`"bcc":[]`, `"bbc":["sam"]`))
    expect result.exit_code == 1 and result.stdout.is_empty() and result.stderr.contains("bbc")
  })
}

test "a refusal says where the mistake is, and quotes no document's text" with scenarios {
  with_tool(() => {
    advice = mail("m1", "lee", "ann", "Do not sign.", :legal_advice)
    reply = on("2025-03-05", mail("m2", "ann", "bob", "> Do not sign."))

    // A log line puts quotes round an id that begins it.
    (file, message) = each(
      (
        case_of([with_tag(advice, :legal_advice, "Do sign")]),
        "\"m1\" doesn't have the passage of its tag 2",
      ),
      (case_of([advice], [quote("m0", "m1")]), "quote 1 names m0, which isn't there"),
      (
        case_of([advice, reply], [quoting("m1", "m2", "Do sign")]),
        "\"m1\" doesn't have the words of quote 1",
      ),
      (
        case_of([advice, reply], [Quote { ..quote("m1", "m2"), reworded: "Do sign" }]),
        "\"m2\" doesn't have the words of quote 1",
      ),
      (
        case_of([advice, reply], [quote("m2", "m1")]),
        "the target of quote 1 is older than its source",
      ),
      (case_of([advice], [quote("m1", "m1")]), "the quotes lead from m1 back to itself"),
      (
        case_of([advice, on("2025-03-04", reply)], [quote("m1", "m2"), quote("m2", "m1")]),
        "the quotes lead from m1 back to itself",
      ),
      (
        case_of([mail("m1", "le", "ann", "Do not sign.")]),
        "\"m1\" names le, who isn't among the people",
      ),
    )
    expect run_command(each("screen -", "log -", "produce -"), input: json.encode(file))
      == CommandResult { exit_code: 1, stderr: "privilege: {message}\n" }
  })
}

test "a refused ruling is named by its number, and no text is quoted" with scenarios {
  with_tool(() => {
    good = `{"finding":"not_privileged","by":"lee","date":"2026-01-05","document":"m1"}`
    (right, wrong, message) = each(
      (`"m1"`, `"Do not sign."`, "the document of ruling 2 isn't there"),
      (`"not_privileged"`, `"copy","source":"m0"`, "the source of ruling 2 isn't there"),
      (`"m1"`, `"m1","passage":"Admit nothing"`, "the passage of ruling 2 isn't in m1"),
      (`"not_privileged"`, `"copy"`, "ruling 2 needs a source"),
      (`"m1"`, `"m1","source":"m2"`, "the finding of ruling 2 takes no source"),
      (`"lee"`, `"le"`, "ruling 2 is by someone who isn't among the people"),
      (`2026-01-05`, `2019-12-31`, "ruling 2 is by lee, who isn't counsel that day"),
      (`"by":"lee",`, "", `ruling 2 can't be read: "rulings[1].by": is needed`),
      (
        "not_privileged",
        "Do not sign.",
        `ruling 2 can't be read: "rulings[1].finding": must be legal_advice, advice_request, not_privileged, copy, coincidence or no_waiver`,
      ),
    )
    rulings = "\"rulings\":[{good},{good.replace(right, wrong)}]"
    input = small_case().replace(`"rulings":[]`, rulings)
    expect run_command(each("screen -", "log -", "produce -"), input: input)
      == CommandResult { exit_code: 1, stderr: "privilege: {message}\n" }
  })
}

test "a wrong command prints nothing on standard output" with scenarios {
  with_tool(() => {
    result = run_command(each("", "publish case", "log"))
    expect result.exit_code == 2 and result.stdout.is_empty()
  })
}

test "a damaged case file is screened or refused, without a panic" (position: u16, new_byte: u8?) {
  var source = copy small_case().bytes
  index = Int(position) % source.size
  if new_byte is some(byte) { source[index] = byte } else { source.truncate(index) }
  file = case_file.parse(source) catch _ { return }
  _ = screen(file) catch _ { return }
}
