// The record is saved whole or not at all, and a damaged one is reported.
import server/scenarios { check_all_or_nothing, check_concurrent, write_file }
import /src/main { edit_record, in_town, output_of, refusal_of }

test "whatever fails, an evening is recorded whole or not at all" with scenarios {
  in_town(() => {
    _ = output_of("evening monday")
    check_all_or_nothing("evening tuesday")
  })
}

test "whatever fails, a first evening or a correction is recorded whole or not at all"
    with scenarios {
  in_town(() => {
    if each(false, true) {
      check_all_or_nothing("evening monday")
    } else {
      _ = output_of("evening monday")
      _ = output_of("evening tuesday")
      check_all_or_nothing("evening snow --replace")
    }
  })
}

table Concurrent | arguments: Str {
  enter          | "evening tuesday"
  enter_another  | "evening snow"
  correct        | "evening monday --replace --wait-days 6"
  look           | "status"
}

test "two commands at once act as if one ran after the other" (
  first: Concurrent,
  second: Concurrent,
) with scenarios {
  in_town(() => {
    _ = output_of("evening monday")
    check_concurrent(first.arguments, second.arguments)
  })
}

test "a damaged record is reported, and never overwritten" with scenarios {
  in_town(() => {
    write_file("catchup.json", "\{")
    command = each("status", "evening monday", "evening monday --replace")
    expect refusal_of(command, exit_code: 3).starts_with("catchup.json can't be read: ")
  })
}

test "a record that's good JSON but contradicts itself is reported as damaged" with scenarios {
  in_town(() => {
    _ = output_of("evening monday")
    (was, now) = each((`"added":0`, `"added":1`), ("2026-12-28", "2028-12-28"))
    edit_record(was, now)
    expect refusal_of(each("evening tuesday", "status"), exit_code: 3)
      == "catchup.json can't be read: its trucks, dates or counts don't agree"
  })
}
