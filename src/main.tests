// What stops the server from starting, and what it warns of. The tests of a running server are in
// scenes/.
import json
import random
import server/scenarios { run_command, write_file }
import ./model { warnings_for }
import ./samples { kettles_json }
import ./worlds { draw_crowded_file, draw_file }
import ./scenes/hotline { expect_end, flags, restart_on, say, with_operator, with_stopped_server }

with scenarios

test "a catalog with a mistake stops the server from starting" {
  with_stopped_server(() => {
    (spoiled, place) = each(("KT25-1499", "recalls[1].ranges[1]"), ("ranges", `"catalog.json":17`))
    write_file("catalog.json", kettles_json.replace(spoiled, "oops"))
    result = run_command(flags)
    expect result.exit_code == 2 and result.stderr.contains(place)
  })
}

test "a second server on the same data exits, and leaves the first one working" {
  with_operator(() => {
    _ = say("NEW TS-0001")
    second = run_command(flags.replace("8090", "8091"))
    expect second.exit_code == 3 and second.stdout == ""
    expect say("NEW TS-0002") == "CASE 2\nSAID 1 serial TS0002\nVERDICT unaffected\nOK"
  })
}

// ## Ranges that miss a serial number

fn warnings_on(catalog: Str) -> List<Text> {
  since = scenarios.checkpoint()
  restart_on(catalog)
  since.log_lines().filter(line => line.starts_with("WARNING recall"))
}

test "every start warns of a run with a misspelt model, and of one that stops short" {
  with_operator(() => {
    misspelt_run = `{"model": "K20", "first": "KT24-4000", "last": "KT24-4999", `
    slips = kettles_json
      .replace(`"KT24-4999", `, `"KT24-3999"}, ` + misspelt_run)
      .replace("KT25-1499", "KT25-2999")
    for _ in 0..2 {
      expect warnings_on(slips) == [
        "WARNING recall handle range 1 misses KT244000",
        "WARNING recall cord range 2 misses KT252000",
      ]
    }

    expect_end("NEW KT24-4103", ["VERDICT unaffected"])
    expect_end("NEW KT2?-2500", ["VERDICT unaffected"])
  })
}

test "a range that's all in one run, or in two, gets no warning" {
  with_operator(() => {
    across_two_runs =
      kettles_json.replace(`"KT24-3000", "last": "KT24-4999"`, `"KT24-3000", "last": "KT24-5999"`)
    expect warnings_on(each(kettles_json, across_two_runs)) == []
  })
}

test "the warnings agree with looking up each serial number of each range" (seed: u64) {
  set_time_limit(120s)
  var rng = random.new(seed)
  with_operator(() => {
    for file in [draw_file(edit rng), draw_crowded_file(edit rng)] {
      expect warnings_on(json.encode(file)) == warnings_for(file)
    }
  })
}
