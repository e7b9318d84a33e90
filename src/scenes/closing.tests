// Requests that come at or after closing time, and that a closed launch never reopens.
import tasks
import server/scenarios {
  TestClient, Reply, becomes_true, day, move_clock, power_loss, start, wait,
}
import ../main { with_server }
import ./helpers {
  Answered, Household, Terms, await_draw, form, join, launch, launch_with_review, log_in, march,
  new_household, new_households, now, reject, rejected_household, set_clock, take_back, today,
}

// A has no application, and B has one.
fn expect_stays_closed(path: Str, a: Household, b: Household) {
  for is_restarted in [false, true] {
    if is_restarted { start([]) }
    expect a.apply(path).answer() == "closed" and b.apply(path).answer() == "closed"
    expect b.withdraw(path).answer() == "closed"
  }
}

// ## Being late

test "nobody applies, amends or withdraws after closing" with scenarios {
  with_server(() => {
    (path, ann) = (launch(log_in("officer")), join("ann", 1))
    expect ann.apply(path).answer() == "200"
    move_clock(day)
    expect join("bo", 2).apply(path).answer() == "closed"
    expect ann.send(path, form([3])).answer() == "closed"
    expect ann.withdraw(path).answer() == "closed"
  })
}

test "the late request that saves the closing says so, and the next doesn't" with scenarios {
  with_server(() => {
    (path, a) = (launch_with_review(log_in("officer")), new_household(0))
    set_clock("10:00:00")
    replies = [a.apply(path), a.apply(path)]
    expect replies.all(reply => reply.answer() == "closed")
    expect replies.map(reply => reply.contains("x-partly-done")) == [true, false]
  })
}

test "households that are late at the same time are all told closed" with scenarios {
  with_server(() => {
    (path, households) = (launch_with_review(log_in("officer")), new_households(3))
    answers = simulate(only: [], () => {
      set_clock("10:00:00")
      tasks.map_index(3, at => households[at].apply(path).answer())
    })

    expect answers == ["closed", "closed", "closed"]
  })
}

test "an application that races with closing is either drawn or refused" with scenarios {
  set_time_limit(5m)
  with_server(() => {
    (households, officer) = (new_households(4), log_in("officer"))
    path = launch(officer, Terms { ..march(), closes_at: now() + 2s })
    delays = [1s, 1_995ms, 1_999ms, 2_001ms]
    replies = simulate(() => tasks.map_index(4, at => {
      wait(delays[at])
      households[at].apply(path)
    }))

    _ = await_draw(path)
    for at, reply in replies {
      answer = households[at].result(path).answer()
      expect answer == households[at].application(path).answer()
      if reply.end is :status(200) { expect answer == "200" }
      if reply.end is :status(409) { expect answer == "404" }
    }
  })
}

// ## Setting the clock back after a late request

test "a launch that answers closed at closes_at stays so, though the clock is at once set back"
    with scenarios {
  with_server(() => {
    (path, a, b) = (launch_with_review(log_in("officer")), new_household(0), new_household(1))
    expect b.apply(path).answer() == "200"
    set_clock("10:00:00")
    expect a.apply(path).answer() == "closed"
    move_clock(-60s)
    expect_stays_closed(path, a, b)
  })
}

test "a launch doesn't answer closed and then reopen because the disk was full" with scenarios {
  with_server(() => {
    (path, a, b) = (launch_with_review(log_in("officer")), new_household(0), new_household(1))
    expect b.apply(path).answer() == "200"
    scenarios.set_disk_fault(:full)
    set_clock("10:00:00")
    wait(2s)
    answer = a.apply(path).answer()
    expect answer is "507" | "closed"

    // If it wasn't told, then it is once there's room.
    if answer == "507" {
      scenarios.set_disk_fault(:ok)
      expect becomes_true(10s, () => a.apply(path).answer() == "closed")
    }

    move_clock(-60s)
    scenarios.set_disk_fault(:ok)
    expect_stays_closed(path, a, b)
  })
}

type LateRequest = apply | replace | withdraw | reject | take_back | remove_launch

// Sends the request at closing time, and then sets the clock back. B has applied, and A hasn't.
fn LateRequest.send(self, officer: TestClient, path: Str, a: Household, b: Household) -> Reply {
  set_clock("10:00:00")
  reply = match self {
    :apply => a.apply(path)
    :replace => b.send(path, form([2]))
    :withdraw => b.withdraw(path)
    :reject => reject(officer, path, b)
    :take_back => take_back(officer, path, b)
    :remove_launch => officer.delete(path)
  }

  set_clock("09:30:00")
  reply
}

// If the clock jumps back before the request is read, then it isn't late, and may be accepted.
test "whoever is told closed, and whatever fails, the launch never reopens" with scenarios {
  set_time_limit(5m)
  (late, may_be_in_time) = (each(LateRequest.all), each(false, true))
  with_server(() => {
    (officer, a, b) = (log_in("officer"), new_household(0), new_household(1))
    path = launch(officer, today(flats: 1))
    expect b.apply(path).answer() == "200"
    reply = if may_be_in_time {
      simulate(only: [:clock_jump], () => late.send(officer, path, a, b))
    } else {
      simulate(except: [:clock_jump], () => late.send(officer, path, a, b))
    }

    if reply.end is :status(409) and reply.answer() == "closed" {
      power_loss()
      start([])
      expect_stays_closed(path, a, b)
    } else if not may_be_in_time {
      expect reply.end is not :status(0..=499)
    }
  })
}

// ## Setting it back after a review

test "a household can't undo a rejection just after closing, even if the clock is then set back"
    with scenarios {
  with_server(() => {
    (officer, tan) = (log_in("officer"), join("tan", 1))
    path = launch(officer, today(flats: 1, draws_at: "11:00:00"))
    expect tan.apply(path).answer() == "200"
    set_clock("10:00:00")
    expect reject(officer, path, tan).answer() == "204"
    set_clock("09:30:00")
    expect tan.apply(path).answer() == "closed"
  })
}

test "taking a rejection back after closing doesn't let a clock that's set back reopen the launch"
    with scenarios {
  with_server(() => {
    officer = log_in("officer")
    path = launch_with_review(officer)
    a = rejected_household(officer, path, 0)
    set_clock("10:00:00")
    expect take_back(officer, path, a).answer() == "204"
    set_clock("09:30:00")
    expect a.apply(path, ["X"]).answer() == "closed"
  })
}
