import server/scenarios { TestClient }
import ./account { signed_in }
import ./main { play }

with scenarios

pub fn set_policy(
  coordinator: TestClient,
  time_zone: Str,
  periods: TrustPeriods = TrustPeriods {},
) {
  TrustPeriods { hours, address, phone } = periods
  was = coordinator.send(Server.policy.get())
  _ = coordinator.send(Server.policy.set(Edit.of(was, Policy {
    hours,
    address,
    phone,
    time_zone: Text(time_zone),
  })))
}

test "a time zone has to be a real one" {
  play(() => {
    expect set_policy(signed_in("admin"), "America/Springfield") fails e
      and e.message == "Choose a time zone from the list."
  })
}
