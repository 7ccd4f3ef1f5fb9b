// Tests the order in which commands get the workspace, when they have to wait for it.
import io
import tasks
import server/scenarios { main_host, run_command, write_file }
import ../main { with_workspace }
import ./helpers/editor { approve_both, both }

table Arrival  | command: Str                   | is_change: Bool {
  status       | "status"                       | false
  history      | "history fees"                 | false
  save         | "save fees en late.txt"        | true
  approve      | "approve fees --en 1 --fr 1"   | true
  withdraw     | "withdraw hours --en 1 --fr 1" | true
  retire       | "retire hours"                 | true
  reinstate    | "reinstate hours"              | true
  publish      | "publish"                      | true
  publish_only | "publish --only fees"          | true
  recover      | "recover"                      | true
}

type Arrivals = List<Arrival> where it.size <= 4

// Holds the workspace as a slow command would.
fn hold_workspace(time: Duration, is_change: Bool) {
  main_host().run_function(() => {
    _lock = io.Folder.open_to_edit("guide").lock(shared: not is_change)
    _ = tasks.sleep(time)
  })
}

test "no status or history goes ahead of a change that started before it" (
  first: Arrivals,
  is_held_by_change: Bool,
) with scenarios {
  set_time_limit(120s)
  with_workspace(() => {
    for name in ["fees", "hours"] { approve_both(name, 1, "Title", "Titre") }
    write_file("late.txt", "Late fees")
    arrivals = first + [each(Arrival.status, :history)]
    (ends, _) = tasks.all(
      () => tasks.map(List.filled_by(arrivals.size, at => at), at => {
        _ = tasks.sleep(300ms * (at + 1))
        _ = both(arrivals[at].command)
        Clock.monotonic()
      }),
      () => hold_workspace(3s, is_held_by_change),
    )

    for later, arrival in arrivals {
      if arrival.is_change { continue }
      for earlier in 0..later {
        if arrivals[earlier].is_change { expect ends[earlier] < ends[later] }
      }
    }
  })
}

test "a change that's killed while it waits holds nobody up" with scenarios {
  with_workspace(() => {
    _ = tasks.all(
      () => {
        _ = tasks.sleep(1s)
        change = scenarios.start_command("guide publish")
        _ = tasks.sleep(1s)
        change.signal(:kill)
        start = Clock.monotonic()
        expect both("status").starts_with("Nothing is live") and Clock.monotonic() - start < 1s
      },
      () => hold_workspace(5s, is_change: false),
    )
  })
}

test "a status says why it's waiting, if that takes long" with scenarios {
  with_workspace(() => {
    (outcome, _, _) = tasks.all(
      () => {
        _ = tasks.sleep(2s)
        run_command("guide status")
      },
      () => {
        _ = tasks.sleep(1s)
        run_command("guide publish")
      },
      () => hold_workspace(15s, is_change: false),
    )

    expect outcome.stderr == "waiting for an earlier change to guide\n"
    expect outcome.stdout.starts_with("Edition 1 is still current")
  })
}
