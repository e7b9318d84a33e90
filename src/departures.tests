// Runs departures on a plain State, and compares all that follows with new draws of the households
// that are still in the queues.
import server/saved_state
import ./application { Application, Form, Person }
import ./draw { Draw }
import ./explanation
import ./terms { FlatType, Quota, Terms }
import /test/support/made_up { nric_of }

const households = 10
const quota_names: List<Text> = ["young", "near", "seniors"]

type Who = Int where 0 <= it < 10
type FewFlats = Int where 1 <= it <= 6

// A launch as the server would save it, and what should have happened in it.
type Model {
  offered: Terms,
  state: State = State {},
  staying: List<draw.Entry> = [],
  first_draw: Draw = Draw {},
  taken: Set<Text> = Set(),
  events: List<(Text, Event)> = [],
}

fn form_of(who: Int, flat_type: Str, qualifies: [Bool; 3]) -> Form {
  Form {
    flat_type,
    quotas: [0, 1, 2].filter(quota => qualifies[quota]).map(quota => quota_names[quota]),
    people: [Person { name: "Tan", nric: nric_of(who) }],
  }
}

// The first two households apply for the one 5-room flat, and the rest for a 4-room one.
fn Model.new(flats: FewFlats, wishes: [[Bool; 3]]) -> Model {
  quotas = quota_names.map(name => Quota { name, percent: 30 })
  flat_types: List<FlatType> = [
    FlatType { name: "5-room", flats: 1, quotas },
    FlatType { name: "4-room", flats, quotas },
  ]
  var model = Model { offered: Terms { name: "March", closes_at: Moment.epoch(), flat_types } }
  for who, qualifies in wishes {
    form = form_of(who, if who < 2 { "5-room" } else { "4-room" }, qualifies)
    model.staying.push(form.entry("{who}", model.offered))
    model.state.applications.put(("march", "{who}"), Private("{who}", Application { form }))
  }

  model.first_draw = model.new_draw()
  for (household, placing) in model.first_draw.placings {
    model.state.placings.put(("march", household), Private(household, placing))
  }

  model.state.launches.put("march", Launch {
    terms: model.offered,
    stage: :drawn("seed", model.first_draw.tallies),
  })

  model.state.launches.put("may", Launch { terms: model.offered })
  model
}

fn Model.new_draw(self) -> Draw { draw.draw_launch(@offered, "seed", @staying) }

// A stranger lists its person in another launch, or withdraws. This may overlap with a holder, as
// the first release's data can.
fn Model.set_taken(edit self, who: Int, is_taken: Bool) {
  stranger: Text = "stranger{who}"
  if is_taken {
    @taken.add("{who}")
    form = form_of(who, "4-room", [false; 3])
    @state.applications.put(("may", stranger), Private(stranger, Application { form }))
  } else {
    @taken.swap_remove("{who}")
    @state.applications.remove(("may", stranger))
  }
}

fn Model.holders(self) -> List<Text> {
  @new_draw().placings
    .filter(((_, placing)) => placing.outcome is not :waiting(_))
    .map(((household, _)) => household)
}

fn Model.predict(edit self, leaver: Text) {
  holders = @holders()
  var next: (Text, Event) = (leaver, :left(:declined))
  loop {
    @events.push(next)
    if next.1 is :placed { return }
    @staying.retain(entry => entry.household != next.0)
    newcomer = @holders().first_where(household => not holders.has(household)) else return
    next = (newcomer, if @taken.has(newcomer) { :left(:passed_over) } else { :placed })
  }
}

fn Model.decline(edit self, household: Text) {
  var before = copy @state, tx = saved_state.fake_tx(household, Moment.epoch(), 0)
  if not @staying.any(entry => entry.household == household) {
    expect leave(edit before, tx, "march", household, :declined) fails error.Error {
      status: 409,
      ..,
    }

    return
  }

  leave(edit @state, tx, "march", household, :declined)
  saved_state.run_rules(before, @state, edit tx)
  expect tx.broken_rule is none
  @predict(household)
}

// The sentences after the first, which has the drawn position.
fn told(kind: FlatType, tally: Tally, placing: Placing) -> List<Text> {
  explanation.explain(kind, tally, placing).split('.').map(sentence => "{sentence.trim()}")[1..]
}

// Each sentence is one that a new draw would say, and explanation.tests shows that those are true.
fn Model.expect_results(self) {
  (fresh, tallies) = (@new_draw(), @state.drawn_launch("march").tallies)
  for (household, drawn) in @first_draw.placings {
    stored = @state.placings.get(("march", household)) else panic("it was drawn")
    shown = @state.renumbered("march", open_row(stored))
    expect shown.position == drawn.position and shown.flat_type == drawn.flat_type
    (_, expected) = fresh.placings.first_where(((other, _)) => other == household) else {
      expect shown.outcome is :left(departure) and @events.has((household, :left(departure)))
      continue
    }

    expect shown.outcome == expected.outcome
    kind = @offered.flat_types[drawn.flat_type]
    var truth = told(kind, fresh.tallies[drawn.flat_type], expected)
    if @events.has((household, :placed)) {
      truth.insert(0, "Your place came from the waiting list")
    }

    // It's said to have been first seated only where it really was, and that may go unsaid.
    said = told(kind, tallies[drawn.flat_type], shown)
    if said != truth or expected.first_seat != drawn.first_seat {
      expect @events.size > 0
      expect said == truth.filter(sentence => not sentence.contains("first seated"))
    }
  }

  for flat_type, tally in fresh.tallies {
    applicants = @first_draw.tallies[flat_type].applicants
    expect tallies[flat_type]
      == Tally { ..tally, applicants, departed: applicants - tally.applicants }
  }
}

fn Model.expect_changes(self) {
  var listed = List<(Text, Event)>()
  for stored in @state.changes.all().under("march").values() {
    change = open_row(stored)
    expect change.flat_type == if stored.owner is "0" | "1" { 0 } else { 1 }
    listed.push((stored.owner, change.event))
  }

  expect listed == @events
}

test "after each departure, the results, explanations, totals and changes are a new draw's" (
  flats: FewFlats,
  wishes: [[Bool; 3]; households],
  steps: [(Who, Who, Bool); households],
) {
  var model = Model(flats, wishes)
  for (leaver, other, is_taken) in steps {
    model.set_taken(other, is_taken)
    model.decline("{leaver}")
    model.expect_results()
    model.expect_changes()
  }
}
