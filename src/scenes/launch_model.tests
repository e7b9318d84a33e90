// Takes generated steps in one launch, and compares the server with a plain model of the rules.
import sha256
import server/scenarios { TestClient, anonymous, day, kill, move_clock, start }
import ../main { with_server }
import ./helpers {
  Answered, Household, all_items, await_draw, form, launch, log_in, march, new_households, reject,
  rejected_listing, search, take_back,
}
import ../brute_force { can_all_sit }

type Who = Int where 0 <= it < 6
type Person = Int where 0 <= it < 12

// `quotas` is for a 4-room flat, and none asks for a 5-room one.
data Wish { partner: Person?, quotas: [Bool; 3]? }
type Step = apply(Who, Wish) | withdraw(Who) | reject(Who) | take_back(Who) | crash
type Steps = List<Step> where it.size <= 8
type FewWho = List<Who> where it.size <= 2

const march_quotas: List<Text> = ["first-time", "near parents", "seniors"]

fn Wish.people(self, who: Int) -> List<Int> {
  if @partner is some(other) and other != who { [who, other] } else { [who] }
}

fn Wish.flat_type(self) -> Text {
  if @quotas is none { "5-room" } else { "4-room" }
}

fn Wish.wanted(self) -> List<Size> {
  all: List<Size> = [0, 1, 2]
  all.filter(quota => @quotas is some(qualifies) and qualifies[quota])
}

// A household, and what the server should hold for it.
data Modeled { household: Household, wish: Wish? = none, is_rejected: Bool = false }

fn Modeled.standing(self) -> Wish? {
  if @is_rejected { none } else { @wish }
}

fn is_listed_by_another(model: [Modeled], who: Int, people: [Int]) -> Bool {
  any other, modeled in model {
    other != who
      and modeled.standing() is some(held)
      and held.people(other).any(person => people.has(person))
  }
}

fn take_step(edit model: List<Modeled>, officer: TestClient, path: Str, step: Step) {
  match step {
    :apply(who, wish) => {
      people = wish.people(who)
      is_taken = is_listed_by_another(model, who, people)
      body = form(people, wish.wanted().map(quota => march_quotas[quota]), wish.flat_type())
      expect model[who].household.send(path, body).answer()
        == if is_taken { "already_applied" } else { "200" }
      if not is_taken {
        model[who] = Modeled { ..model[who], wish, is_rejected: false }
      }
    }
    :withdraw(who) => {
      expect model[who].household.withdraw(path).answer()
        == if model[who].wish is none { "404" } else { "204" }
      model[who] = Modeled { ..model[who], wish: none, is_rejected: false }
    }
    :reject(who) => {
      expect reject(officer, path, model[who].household).answer()
        == if model[who].wish is none { "404" } else { "204" }
      model[who].is_rejected = model[who].wish is not none
    }
    :take_back(who) => {
      expected: Str = match model[who].wish {
        none => "404"
        some(_) if not model[who].is_rejected => "not_rejected"
        some(wish) if is_listed_by_another(model, who, wish.people(who)) => "already_applied"
        some(_) => "204"
      }

      expect take_back(officer, path, model[who].household).answer() == expected
      if expected == "204" { model[who].is_rejected = false }
    }
    :crash => {
      kill()
      start([])
    }
  }
}

// Each application in the list is found by each of its people, with one search or the other.
fn expect_searches(model: [Modeled], officer: TestClient, path: Str) {
  listed = all_items(1, query => officer.get("{path}/applications{query}"))
  for person in 0..12 {
    var standing = List<Text>(), rejected = List<Text>()
    for item in listed {
      who = model.find_where(modeled => modeled.household.id == item.text_at("household"))
        else panic("it has applied")
      if model[who].wish?.people(who).has(person) != true { continue }
      if model[who].is_rejected { rejected.push(item.body) } else { standing.push(item.body) }
    }

    expect rejected_listing(officer, path, person) == rejected
    found = search(officer, path, person)
    if standing.is_empty() {
      expect found.answer() == "404"
    } else {
      expect [found.body] == standing
    }
  }
}

// Checks a flat type's results and totals against the rules in NOTES.md. `places` is by quota.
fn expect_queue(model: [Modeled], path: Str, at: Int, flat_type: Str, flats: Int, places: [Size]) {
  totals = await_draw(path)
  queue = model
    .filter(modeled => modeled.standing()?.flat_type() == flat_type)
    .sorted_by(modeled => sha256.sha256("{totals.text_at("seed")}:{modeled.household.id}"))
  wishes = queue.filter_map(modeled => modeled.wish?.wanted())
  var seated = List<List<Size>>(), is_seated = List<Bool>()
  for wanted in wishes {
    fits = can_all_sit(places, seated + [wanted])
    is_seated.push(fits)
    if fits { seated.push(wanted) }
  }

  pool = flats - seated.size
  var unseated = 0, filled = List.filled(places.size, 0)
  for ahead, Modeled { household, .. } in queue {
    reply = household.result(path)
    expect reply.text_at("household") == household.id and reply.text_at("flat_type") == flat_type
    expect reply.int_at("position") == ahead + 1
    expect reply.text_at("explanation")
      .starts_with("You drew number {ahead + 1} of {queue.size} for {flat_type} flats.")
    if is_seated[ahead] {
      quota = march_quotas.find(reply.text_at("quota")) else panic("there's no such quota")
      expect reply.text_at("outcome") == "reserved" and wishes[ahead].has(quota)
      filled[quota] += 1
    } else {
      unseated += 1
      expect reply.text_at("outcome") == if unseated <= pool { "general" } else { "waiting" }
      if unseated > pool { expect reply.int_at("waiting_number") == unseated - pool }
    }
  }

  for quota, count in filled {
    expect count <= places[quota]
      and totals.int_at("flat_types.{at}.quotas.{quota}.filled") == count
    expect totals.int_at("flat_types.{at}.quotas.{quota}.places") == places[quota]
    expect anonymous().get(path).int_at("flat_types.{at}.quotas.{quota}.places") == places[quota]
  }

  published = ["applicants", "released", "general_pool", "general_filled"].map(
    name => totals.int_at("flat_types.{at}.{name}")
  )
  expect published == [queue.size, places.sum() - seated.size, pool, min(unseated, pool)]
}

test "the server's applications, searches, results and totals agree with a plain model" (
  first_wishes: [Wish; 6],
  first_rejected: FewWho,
  steps: Steps,
) with scenarios {
  set_time_limit(120s)

  // The second gives each quota a different number of places, so that a mix-up would show.
  (offered, places) = each((march(), [1, 1, 1]), (march(first_time: 50, seniors: 1), [2, 1, 0]))
  with_server(() => {
    officer = log_in("officer")
    path = launch(officer, offered)
    var model = new_households(6).map(household => Modeled { household })

    for who in 0..6 {
      take_step(edit model, officer, path, :apply(who, first_wishes[who]))
    }

    for who in first_rejected { take_step(edit model, officer, path, :reject(who)) }
    for step in steps { take_step(edit model, officer, path, step) }
    expect_searches(model, officer, path)

    move_clock(day)
    expect_queue(model, path, 0, "4-room", 4, places.map(count => Size(count)))
    expect_queue(model, path, 1, "5-room", 1, [])
    for modeled in model.filter(modeled => modeled.standing() is none) {
      expect modeled.household.result(path).answer()
        == if modeled.is_rejected { "rejected" } else { "404" }
    }
  })
}
