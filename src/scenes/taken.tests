// Who may be listed: nobody who is taken, in any launch, and nobody who waits in another household.
import tasks
import server/scenarios { TestClient, start }
import ../main { with_server }
import ./helpers {
  Answered, Household, await_draw, by_position, disqualify, draw_in_order, form, join, launch,
  log_in, new_household, new_households, outcomes_in, published, refusal_to_take_back, reject,
  set_clock, take_back, today,
}

// ## In one launch

test "a person is in one application at a time" with scenarios {
  with_server(() => {
    (officer, ann, bo) = (log_in("officer"), join("ann", 1), join("bo", 3))
    path = launch(officer)
    expect ann.send(path, form([1, 2])).answer() == "200"
    expect bo.send(path, form([3, 2], flat_type: "5-room")).answer() == "already_applied"
    expect bo.send(launch(officer), form([3, 2])).answer() == "already_applied"

    expect ann.send(path, form([1])).answer() == "200"
    expect bo.send(path, form([3, 2])).answer() == "200"

    // A refused amendment leaves the application as it was.
    expect bo.send(path, form([1])).answer() == "already_applied"
    expect bo.application(path).int_at("people.size") == 2
    expect ann.withdraw(path).answer() == "204"
    expect bo.send(path, form([1])).answer() == "200"
  })
}

test "each of twelve people is taken, wherever a second application lists them" with scenarios {
  with_server(() => {
    (path, ann, bo) = (launch(log_in("officer")), join("ann", 0), join("bo", 100))
    (taken, free) = (List.filled_by(12, at => at), List.filled_by(12, at => 100 + at))
    expect ann.send(path, form(taken)).answer() == "200"
    for at, person in taken {
      var people = copy free
      people[11 - at] = person
      expect bo.send(path, form(people)).answer() == "already_applied"
    }

    expect bo.send(path, form(free)).answer() == "200"
  })
}

test "of households that list one person at the same time, just one succeeds" with scenarios {
  with_server(() => {
    (path, households) = (launch(log_in("officer")), new_households(3))
    answers = simulate(only: [], () => {
      tasks.map_index(3, at => households[at].send(path, form([at, 9])).answer())
    })

    expect answers.sorted() == ["200", "already_applied", "already_applied"]
  })
}

// ## Across launches

test "an application takes its account and its people in every launch" with scenarios {
  with_server(() => {
    (officer, tan, lim) = (log_in("officer"), join("tan", 1), join("lim", 2))
    (first, second) = (launch(officer, today(flats: 1)), launch(officer, today(flats: 1)))
    expect tan.apply(first).answer() == "200"

    refusal = lim.send(first, form([tan.person]))
    expect refusal.answer() == "already_applied"
    for (household, person) in [(tan, tan.person), (tan, 9), (lim, tan.person)] {
      reply = household.send(second, form([person]))
      expect reply.answer() == "already_applied" and reply.body == refusal.body
    }

    expect tan.apply(first).answer() == "200"
    expect tan.withdraw(first).answer() == "204"
    expect tan.apply(second).answer() == "200"
  })
}

test "of applications that overlap in three launches at the same time, just one succeeds"
    with scenarios {
  shares_account = each(false, true)
  with_server(() => {
    (officer, households) = (log_in("officer"), new_households(3))
    paths = List.filled_by(3, _ => launch(officer))
    answers = simulate(only: [], () => tasks.map_index(3, at => {
      (who, person) = if shares_account { (0, at) } else { (at, 0) }
      households[who].send(paths[at], form([person])).answer()
    }))

    expect answers.sorted() == ["200", "already_applied", "already_applied"]
  })
}

test "the results free a household that waits, and not one that has a place" with scenarios {
  (declared, outcome) = each((List<Text>(), "general"), (["young"], "reserved"))
  with_server(() => {
    (officer, stranger, households) = (log_in("officer"), join("ng", 9), new_households(2))
    quotas = declared.map(name => (name[..], 100.0))
    first = launch(officer, today(flats: 1, quotas: quotas, draws_at: "11:00:00"))
    second = launch(officer, today(flats: 1, closes_at: "12:00:00"))
    for household in households { expect household.apply(first, declared).answer() == "200" }

    set_clock("10:30:00")
    refusals = households.map(household => {
      expect household.apply(second).answer() == "already_applied"
      stranger.send(second, form([household.person]))
    })

    set_clock("11:00:00")
    _ = await_draw(first)
    outcomes = households.map(household => household.result(first).text_at("outcome"))
    expect outcomes.has(outcome) and outcomes.has("waiting")
    for at, household in households {
      if outcomes[at] == "waiting" {
        expect household.apply(second).answer() == "200"
      } else {
        expect household.apply(second).answer() == "already_applied"
        again = stranger.send(second, form([household.person]))
        expect again.answer() == "already_applied" and again.body == refusals[at].body
      }
    }
  })
}

// ## A waiting household's people

test "no other account lists a waiting household's people, until it leaves the queue"
    with scenarios {
  with_server(() => {
    officer = log_in("officer")
    (path, queue) = published(officer, today(flats: 1), [[], [], []])
    [a, v, w] = queue else panic("the queue has three households")
    (other, eve) = (launch(officer), join("eve", 9))
    for is_restarted in [false, true] {
      if is_restarted { start([]) }
      refusal = eve.send(other, form([v.person]))
      expect refusal.answer() == "already_applied"
      expect refusal.body == eve.send(other, form([a.person])).body
    }

    // Nor can she add that person to an application that she already has.
    expect eve.apply(other).answer() == "200"
    expect eve.send(other, form([eve.person, v.person])).answer() == "already_applied"

    expect a.decline(path).answer() == "204"
    expect outcomes_in(officer, path, queue) == "declined, general, waiting 1"
    expect w.decline(path).answer() == "204"
    expect eve.send(other, form([w.person])).answer() == "200"
  })
}

test "a waiting household can apply elsewhere itself, at the risk of its turn" with scenarios {
  with_server(() => {
    officer = log_in("officer")
    (path, queue) = published(officer, today(flats: 1), [[], [], []])
    [a, v, _] = queue else panic("the queue has three households")
    (other, third, eve) = (launch(officer), launch(officer), join("eve", v.person))
    expect v.apply(other).answer() == "200" and a.decline(path).answer() == "204"
    expect outcomes_in(officer, path, queue) == "declined, passed_over, general"
    expect eve.apply(third).answer() == "already_applied"
    expect v.withdraw(other).answer() == "204"
    expect eve.apply(third).answer() == "200"
  })
}

test "a waiting household can't list the person of another that waits" with scenarios {
  with_server(() => {
    officer = log_in("officer")
    (path, queue) = published(officer, today(flats: 1), [[], [], []])
    [a, v, w] = queue else panic("the queue has three households")
    other = launch(officer)
    expect v.send(other, form([v.person, w.person])).answer() == "already_applied"
    expect v.application(other).answer() == "404"
    expect disqualify(officer, path, a).answer() == "204"
    expect outcomes_in(officer, path, queue) == "disqualified Owns a flat, general, waiting 1"
  })
}

test "a rejected application that lists a waiting household's person can't stand again"
    with scenarios {
  with_server(() => {
    (officer, a, v) = (log_in("officer"), new_household(0), new_household(1))
    (path, other, eve) = (launch(officer, today(flats: 1)), launch(officer), join("eve", v.person))
    expect eve.apply(other).answer() == "200" and reject(officer, other, eve).answer() == "204"
    for household in [a, v] { expect household.apply(path).answer() == "200" }
    draw_in_order(path, [a, v])
    expect refusal_to_take_back(officer, other, eve) == "already_applied"
    expect eve.apply(other).answer() == "already_applied"

    expect disqualify(officer, path, v).answer() == "204"
    expect take_back(officer, other, eve).answer() == "204"
  })
}

test "a stranger who lists a household's person as its turn comes is refused, whoever is first"
    with scenarios {
  set_time_limit(120s)
  with_server(() => {
    officer = log_in("officer")
    (path, queue) = published(officer, today(flats: 1), [[], []])
    (other, eve) = (launch(officer), join("eve", queue[1].person))
    answers = simulate(only: [], () => {
      tasks.all(() => queue[0].decline(path).answer(), () => eve.apply(other).answer())
    })

    expect answers == ("204", "already_applied")
    expect outcomes_in(officer, path, queue) == "declined, general"
  })
}

type Stranger = Int where 0 <= it < 2
type Listed = Int where 0 <= it < 3
type Meddling = list(Listed, Listed?) | withdraw | reject | take_back

// This takes no notice of the answers, so that it judges only the harm.
fn meddle(officer: TestClient, path: Str, strangers: [Household], steps: [(Stranger, Meddling)]) {
  for (who, step) in steps {
    stranger = strangers[who]
    _ = match step {
      :list(first, some(second)) => stranger.send(path, form([first, second]))
      :list(only, none) => stranger.send(path, form([only]))
      :withdraw => stranger.withdraw(path)
      :reject => reject(officer, path, stranger)
      :take_back => take_back(officer, path, stranger)
    }
  }
}

test "whatever strangers send, and whatever is taken back, the flat goes to each household in turn" (
  rejected_for: [Listed; 2],
  rounds: [[(Stranger, Meddling); 5]; 3],
) with scenarios {
  set_time_limit(120s)
  with_server(() => {
    officer = log_in("officer")
    (path, other) = (launch(officer, today(flats: 1)), launch(officer))
    (households, strangers) = (new_households(3), [8, 9].map(new_household))
    for who in 0..2 {
      meddle(officer, other, strangers, [(who, :list(rejected_for[who], none)), (who, :reject)])
    }

    for household in households { expect household.apply(path).answer() == "200" }
    meddle(officer, other, strangers, rounds[0])
    set_clock("10:00:00")
    _ = await_draw(path)
    queue = by_position(path, households)
    for next in 1..3 {
      meddle(officer, other, strangers, rounds[next])
      expect queue[next - 1].decline(path).answer() == "204"
      expect queue[next].result(path).text_at("outcome") == "general"
    }
  })
}
