// Sending, replacing and withdrawing an application.
import server/scenarios { checkpoint }
import ../main { with_server }
import ./helpers {
  Answered, FlatType, Quota, Terms, add_administrator, flat_type, form, household_named, join,
  launch, log_in, today,
}
import /test/support/made_up { nric_of }

test "a household applies, amends and withdraws" with scenarios {
  with_server(() => {
    (path, ann) = (launch(log_in("officer")), join("ann", 1))
    expect ann.send(path, form([1, 2], ["seniors"])).text_at("quotas.0") == "seniors"
    expect ann.apply(path, flat_type: "5-room").answer() == "200"
    saved = ann.application(path)
    expect saved.text_at("flat_type") == "5-room" and saved.int_at("people.size") == 1
    expect ann.withdraw(path).answer() == "204"
    expect ann.application(path).answer() == "404"
    expect ann.withdraw(path).answer() == "404"
  })
}

test "an administrator's account can't apply" with scenarios {
  with_server(() => {
    _ = add_administrator("second")
    (path, tan) = (launch(log_in("officer"), today(flats: 1)), join("tan", 1))
    for name in ["officer", "second"] {
      administrator = household_named(name, tan.person)
      expect administrator.apply(path).answer() == "403"
      expect administrator.application(path).answer() == "404"
    }

    expect tan.apply(path).answer() == "200"
  })
}

test "the largest application is accepted, even with every letter escaped" with scenarios {
  names = List.filled_by(16, at => "𠀀".repeat(98) + at.zero_pad(2))
  quotas = names.map(name => Quota { name, percent: 1 })
  body = form(List.filled_by(12, person => person), names, names[0], names[0])
  with_server(() => {
    offered = Terms {
      flat_types: [flat_type("4-room", 4), FlatType { name: names[0], flats: 1, quotas }],
    }

    (path, ann) = (launch(log_in("officer"), offered), join("ann", 1))
    expect ann.send(path, body.replace("𠀀", `\ud840\udc00`)).answer() == "200"
    expect ann.application(path).body == body
  })
}

test "a bad application is refused with the reason, and no NRIC is logged" with scenarios {
  with_server(() => {
    (path, ann, since) = (launch(log_in("officer")), join("ann", 1), checkpoint())
    for (body, reason) in [
      (form([]), "1 to 12 people"),
      (form(List.filled_by(13, person => person)), "1 to 12 people"),
      (form([1, 1]), "a person twice"),
      (form([1]).lower_ascii(), "must be an NRIC"),
      (form([1], ["seniors", "seniors"]), "a quota twice"),
      (form([1], ["seniors"], "5-room"), "no such quota"),
      (form([1], [], "6-room"), "no such flat type"),
    ] {
      reply = ann.send(path, body)
      expect reply.answer() == "400" and reply.contains(reason)
    }

    expect ann.apply("/launches/nothing").answer() == "404"
    expect ann.apply(path).answer() == "200"
    expect since.places_reached(nric_of(ann.person)).is_empty()
  })
}

test "an account can't try many identity numbers" with scenarios {
  with_server(() => {
    (path, bo) = (launch(log_in("officer")), join("bo", 0))
    for person in 0..30 { expect bo.send(path, form([person])).answer() == "200" }
    expect bo.send(path, form([30])).answer() == "429"
  })
}
