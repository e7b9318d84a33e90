// Has the built server take back rejections in a full launch, of 100,000 standing applications. One
// can be taken back only once another has made room.
import json
import web
import /src/application { Application }
import ./support/built
import ./support/crowds { Crowd, households }
import ./support/fixture

const crowd = Crowd { declared: :chained, bulk: :large, popular_types: 8 }
const memory = "700M"

type Review = reject | take_back

fn main() {
  fixture.save_closed(crowd, review_time: 1h)
  rejected = Application { form: crowd.form(households), rejection: "No payslip" }
  fixture.save([], 1, (saved, _) => saved.add_application(crowd.launch_id(), "extra", rejected))
  server = built.start(memory)
  officer = built.sign_in("login", "officer")
  reason = json.object().put("reason", crowd.reason()).finish()
  for (review, household, expected) in [
    (Review.take_back, "extra", 409),
    (:reject, "0", 204),
    (:take_back, "extra", 204),
    (:take_back, "0", 409),
  ] {
    request = match review {
      :reject => web.Request { method: "POST", body: :json(reason) }
      :take_back => web.Request { method: "DELETE" }
    }

    began = Clock.monotonic()
    reply =
      officer.send("/launches/{crowd.launch_id()}/applications/{household}/rejection", request)
    Log.line("a review took {Clock.monotonic() - began}")
    if reply.status() != u16(expected) { panic("a review in a full launch got the wrong answer") }
  }

  built.stop(server)
}
