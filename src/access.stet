// Who may look inside a household's rows. A claim in main.stet keeps every other module out.
import error
import server/http { SignedIn, Staff }
import server/private_rows { Private }
import ./application { Application }
import ./state { State }

pub fn read_as_household<T: Copy>(caller: SignedIn<Text>, stored: Private<T>) -> T? {
  claim (result is not none) == (stored.owner == caller.id)

  stored.read(private_rows.read_as(caller.id))
}

pub fn read_as_administrator<T: Copy>(_: Staff<Text>, stored: Private<T>) -> T {
  stored.read(private_rows.read_as(stored.owner)) else panic("a row's owner can read it")
}

// Fails with 404 unless the caller has applied in this launch.
pub fn own_application(state: State, caller: SignedIn<Text>, launch_id: Str) -> Application {
  stored = error.found(state.applications.get((launch_id, caller.id)))
  error.found(read_as_household(caller, stored))
}
