// Takes generated steps in several launches, hour by hour, and compares each answer with a plain
// model of the rules.
import server/scenarios { TestClient, Reply, start, wait }
import ../main { with_server }
import ./helpers {
  Answered, Household, await_draw, form, launch, log_in, new_households, reject, set_clock,
  take_back, today,
}

// The hours at which each launch closes, and is drawn. Each has one flat.
const timetable = [(10, 11), (10, 10), (12, 13)]

type LaunchNumber = Int where 0 <= it < 3
type Account = Int where 0 <= it < 3
type Resident = Int where 0 <= it < 4

type Act = apply(Resident) | withdraw | reject | take_back | remove_launch
type Acts = List<(LaunchNumber, Account, Act)> where it.size <= 8
type Upset = restart | clock_set_back
data Hour { upset: Upset?, acts: Acts }

type Fate = stands | rejected | placed | waiting
data Sent { person: Int, fate: Fate }

// The launches' paths, the households, and what the server should hold for them.
data Season {
  officer: TestClient,
  paths: List<Text>,
  households: List<Household>,
  hour: Int = 9,
  removed: Set<Int> = Set(),
  sent: Map<(Int, Int), Sent> = Map(),  // by launch and account
}

fn Season.new() -> Season {
  officer = log_in("officer")
  paths = timetable.map(((closes, draws)) => {
    launch(officer, today(flats: 1, closes_at: "{closes}:00:00", draws_at: "{draws}:00:00"))
  })

  Season { officer, paths, households: new_households(3) }
}

fn Season.standing_in(self, at: Int) -> Int {
  @sent.count((key, sent) => key.0 == at and sent.fate is :stands)
}

fn Season.send(self, at: Int, who: Int, act: Act) -> Reply {
  match act {
    :apply(person) => @households[who].send(@paths[at], form([100 + 3 * at + who, person]))
    :withdraw => @households[who].withdraw(@paths[at])
    :reject => reject(@officer, @paths[at], @households[who])
    :take_back => take_back(@officer, @paths[at], @households[who])
    :remove_launch => @officer.delete(@paths[at])
  }
}

fn Season.is_taken(self, at: Int, who: Int, person: Int) -> Bool {
  @sent.any((key, other) => {
    key != (at, who)
      and other.fate is (:stands | :placed)
      and (key.1 == who or other.person == person)
  })
}

fn Season.may_list(self, at: Int, who: Int, person: Int) -> Bool {
  not @is_taken(at, who, person)
    and not @sent.any(
      (key, other) => key.1 != who and other.fate is :waiting and other.person == person
    )
}

// Returns the status that the server should answer with, or the code of its 409.
fn Season.predict(edit self, at: Int, who: Int, act: Act) -> Text {
  if @removed.has(at) { return "404" }
  (closes, draws) = timetable[at]
  match act {
    :apply(person) => {
      if @hour >= closes { return "closed" }
      if not @may_list(at, who, person) { return "already_applied" }
      @sent[(at, who)] = Sent { person, fate: :stands }
      "200"
    }
    :withdraw => {
      if @hour >= closes { return "closed" }
      if @sent.swap_remove((at, who)) is none { "404" } else { "204" }
    }
    :reject => {
      if @hour >= draws { return "closed" }
      edit sent = @sent.get((at, who)) else return "404"
      sent.fate = :rejected
      "204"
    }
    :take_back => {
      if @hour >= draws { return "closed" }
      sent = @sent.get((at, who)) else return "404"
      if sent.fate is not :rejected { return "not_rejected" }
      if not @may_list(at, who, sent.person) { return "already_applied" }
      @sent[(at, who)] = Sent { ..sent, fate: :stands }
      "204"
    }
    :remove_launch => {
      if @hour >= draws { return "closed" }
      if @standing_in(at) > 0 { return "has_applications" }
      @removed.add(at)
      @sent.retain((key, _) => key.0 != at)
      "204"
    }
  }
}

fn Season.play(edit self, at: Int, who: Int, act: Act) {
  expect @send(at, who, act).answer() == @predict(at, who, act)
  for account, household in @households {
    expect household.application(@paths[at]).answer()
      == if @sent.has((at, account)) { "200" } else { "404" }
  }
}

// Just the standing applications are drawn. Which of them wins is the server's to say.
fn Season.learn_results(edit self, at: Int) {
  expect await_draw(@paths[at]).int_at("flat_types.0.applicants") == @standing_in(at)
  for who, household in @households {
    reply = household.result(@paths[at])
    edit sent = @sent.get((at, who)) else {
      expect reply.answer() == "404"
      continue
    }

    if sent.fate is :rejected {
      expect reply.answer() == "rejected"
    } else {
      sent.fate = if reply.text_at("outcome") == "waiting" { :waiting } else { :placed }
    }
  }
}

fn Season.begin_next_hour(edit self) {
  @hour += 1
  set_clock("{@hour}:00:00")
  wait(3s)
  for at, (_, draws) in timetable {
    if @removed.has(at) { continue }
    if @hour == draws { @learn_results(at) }
    if @hour < draws {
      expect @officer.get("{@paths[at]}/draw").answer() == "not_drawn"
      expect @officer.get("{@paths[at]}/results").answer() == "not_drawn"
    }
  }
}

test "over several launches, every answer and result agrees with a plain model" (
  first_choices: [LaunchNumber; 3],
  hours: [Hour; 4],
  wrongly_rejected: Account?,
) with scenarios {
  set_time_limit(120s)
  with_server(() => {
    var season = Season()
    for who, at in first_choices { season.play(at, who, :apply(who)) }
    if wrongly_rejected is some(who) { season.play(first_choices[who], who, :reject) }
    for hour in hours {
      match hour.upset {
        some(:restart) => start([])
        some(:clock_set_back) => set_clock("09:30:00")
        none => {}
      }

      for (at, who, act) in hour.acts { season.play(at, who, act) }

      // Everyone tries the last launch once the others are drawn, so that each run has an overlap.
      if season.hour == 11 {
        for who in 0..3 { season.play(2, who, :apply(who)) }
      }

      // Random acts seldom take back a rejection whose people have applied again.
      if season.hour is 10 | 12 and wrongly_rejected is some(who) {
        season.play(first_choices[who], who, :take_back)
      }

      season.begin_next_hour()
    }

    // Whatever the model allowed, no account and no person has two places.
    winners = season.sent.filter_map((key, sent) => if sent.fate is :placed {
      some((key.1, sent.person))
    } else {
      none
    })

    expect Set.of(winners.map(((who, _)) => who)).size == winners.size
    expect Set.of(winners.map(((_, person)) => person)).size == winners.size
  })
}
