// What each kind of ruling settles, and what it leaves open.
import ./case_file { Attachment, CaseFile, Message, Tag }
import ./proposals { Action, Concern, Disclosure, Doubtful, PossibleCopy }
import ./samples { case_of, mail, on, quote, ruled, ruling }
import ./screening { screen }

const weak = "The break clause is weak and we would lose in court."
const wait = "Do not file the return until the auditors have signed it."

fn actions(file: CaseFile) -> List<Action> { screen(file).proposals().map(each => each.action) }

fn concerns(file: CaseFile) -> List<List<Concern>> {
  screen(file).proposals().map(each => each.concerns)
}

fn copy_of(source: Str) -> Concern { :possible_copy(PossibleCopy { source }) }

fn waiver(source: Str, disclosed_in: Str, outsider: Str) -> Concern {
  :possible_waiver(Disclosure { source, disclosed_in, outsiders: [outsider] })
}

test "a ruling of no waiver leaves other disclosures and other concerns open" {
  file = case_of(
    [
      mail("m1", "lee", "ann", weak, :legal_advice),
      mail("m2", "ann", "sam", "FYI: {weak}"),
      on("2025-07-01", mail("m3", "ann", "dan", "FYI: {weak}")),
      Message { ..mail("m4", "lee", "ann", wait, :legal_advice), to: ["ann", "sam"] },
    ],
    [quote("m1", "m2"), quote("m1", "m3")],
  )
  partly = ruled(file, [ruling(:no_waiver, "m2"), ruling(:no_waiver, "m4")])
  later = waiver("m1", "m3", "dan")
  expect concerns(partly)
    == [[later], [later], [later], [:doubtful(Doubtful { reason: :outsider_present })]]
  expect actions(ruled(partly, [ruling(:no_waiver, "m3")]))
    == [:withhold, :redact, :redact, :review]
}

test "a message and its attachment are two disclosures" {
  attachment = Attachment { id: "a2", name: "memo", text: weak, tags: [Tag { purpose: :business }] }
  file = case_of([
    mail("m1", "lee", "ann", weak, :legal_advice),
    Message { ..mail("m2", "ann", "sam", weak), attachments: [attachment] },
  ])
  (excused, left) = each(("m2", "a2"), ("a2", "m2"))
  open = waiver("m1", left, "sam")
  expect concerns(ruled(file, [ruling(:no_waiver, excused)]))
    == [[open], [copy_of("m1"), open], [copy_of("m1"), open]]
}
