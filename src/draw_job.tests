import server/saved_state
import ./application { Application, Form, Person }
import ./state { Launch }
import ./terms { FlatType, Quota, Terms }
import /test/support/made_up { nric_of }

const households = 500

type Padding = Int where 0 <= it <= 98
type QuotaCount = Int where 0 <= it <= 16
type PeopleCount = Int where 1 <= it <= 12

// How large a launch's applications are. Each household declares every quota.
data Bulk { padding: Padding, quotas: QuotaCount, people: PeopleCount }

fn Bulk.name(self, number: Int) -> Text { "𠀀".repeat(@padding) + "{number}" }

fn Bulk.person(self, number: Int) -> Person { Person { name: @name(0), nric: nric_of(number) } }

fn Bulk.saved(self) -> State {
  quotas = List.filled_by(@quotas, at => Quota { name: @name(at), percent: 6 })
  kind = FlatType { name: @name(0), flats: 100, quotas }
  offered = Terms { name: "March", closes_at: Moment.epoch(), flat_types: [kind] }
  var saved = State {}
  saved.launches.put("march", Launch { terms: offered })
  for household in 0..households {
    people = List.filled_by(@people, at => @person(household * 12 + at))
    form = Form { flat_type: kind.name, quotas: quotas.map(quota => quota.name), people }
    saved.applications.put(("march", "{household}"), Private("{household}", Application { form }))
  }

  saved
}

fn job_for(id: Str) -> Job<Text> {
  var tx = saved_state.fake_tx("", Moment.epoch(), 0)
  Draws {}.add(edit tx, id, id)
  Draws {}.first_for(tx, id) else panic("it was just added")
}

test "a draw needs under 2 KB for each household, however large its application" (bulk: Bulk) {
  set_time_limit(120s)
  (saved, job) = (bulk.saved(), job_for("march"))
  offered = saved.launch("march").terms
  placed = tasks.isolated(limits: tasks.Limits { memory: households * 2_000 }, () => {
    draw.draw_launch(offered, "seed", access.entries_to_draw(saved, job, offered)).placings.size
  })

  expect placed == households
}
