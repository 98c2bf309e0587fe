// A scan is answered promptly while other requests wait for a lock in the database.
import tasks
import server/scenarios { TestClient, wait }
import ./helpers {
  decided_by, decided_twice, new_tablet, register, try_scan, with_locks_of, with_site,
}

with scenarios

// More than the pool has connections.
const crowd = 20

fn expect_prompt_answer(tablet: TestClient) {
  began = Clock.monotonic()
  expect decided_by(tablet) == "no_grant"
  expect Clock.monotonic() - began < 500ms
}

test "a tablet's first scan isn't held up by changes that wait for an import" {
  with_site((admin, tablet) => {
    _ = tasks.all(
      () => with_locks_of("insert into badge values ('imported', 'Ada')", () => wait(2500ms)),
      () => {
        wait(500ms)
        tasks.each_index(crowd, i => register(admin, "n{i}"))
      },
      () => {
        wait(1s)
        expect_prompt_answer(tablet)
      },
    )
  })
}

// Each of these waits for as long as the table of badges is locked.
type Waiter = change | listing | uncached_scan

test "a cached answer is prompt, whoever is waiting for the database" {
  set_time_limit(120s)
  (waiter, is_key_cached) = (each(Waiter.all), each(true, false))
  with_site((admin, other) => {
    (_, tablet) = new_tablet(admin)
    expect decided_twice(if is_key_cached { tablet } else { other }) == "no_grant"
    _ = tasks.all(
      () => with_locks_of("lock table badge", () => wait(2500ms)),
      () => {
        wait(500ms)
        tasks.each_index(crowd, i => match waiter {
          :change => register(admin, "n{i}")
          :listing => expect admin.get("/badges").status() == 200
          :uncached_scan => expect try_scan(other, "b1", "attic").status() == 404
        })
      },
      () => {
        wait(1s)
        expect_prompt_answer(tablet)
      },
    )
  })
}
