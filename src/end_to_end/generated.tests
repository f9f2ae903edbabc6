// Whole generated scripts, compared with the slow model.
import random
import server/scenarios { run_command }
import /src/main { with_no_database }
import /src/model { Ending, Trigger }
import /src/scripts { Caller, Script, Step }

fn expect_as_modeled(script: Script) {
  with_no_database(() => {
    limits = "--rounds {scripts.round_limit} --changes {scripts.change_limit}"
    ran = run_command("run db {limits}", input: script.source)
    expect ran.exit_code == script.exit_code

    headings = ran.stdout.lines().filter(line => not line.starts_with(" "))
    expect headings.size == script.headings.size
    for at, line in headings {
      expect Caller.all.first_where(caller => line.starts_with(caller.label))
        == script.headings[at].caller
      expect line.contains(script.headings[at].words)
    }

    dumped = run_command("dump db").stdout
    expect dumped.lines().filter(line => line.starts_with("insert")).map(line => "{line}")
      == script.inserts()
  })
}

test "interleaved sessions print, store and exit as the model says" (
  rules: List<Trigger>,
  steps: List<(Caller, Step)>,
) with scenarios {
  expect_as_modeled(Script.new(rules.first_items(3), steps))
}

test "long scripts, which reach every ending, do as the model says" with scenarios {
  var rng = random.new(1)
  drawn = List.filled_by(20, _ => Script.random(edit rng))
  for words in [
    "skipped", "already exists", "didn't settle", "failed on", "more than", "relied on", "ended",
  ] {
    expect drawn.any(script => script.headings.any(heading => heading.words.contains(words)))
  }

  expect_as_modeled(drawn[each(0..drawn.size)])
}

test "long scripts that define and drop checks do as the model says" with scenarios {
  var rng = random.new(1)
  drawn = List.filled_by(20, _ => Script.random_with_checks(edit rng))
  for words in ["refused: check", "discarded: check", "relied on"] {
    expect drawn.any(script => script.headings.any(heading => heading.words.contains(words)))
  }

  expect_as_modeled(drawn[each(0..drawn.size)])
}

test "retries, which reach every ending but a conflict, do as the model says" with scenarios {
  var rng = random.new(1)
  drawn = List.filled_by(100, _ => Script.random_with_retries(edit rng))
  endings = drawn.flat_map(script => script.retry_endings())
  for words in [
    "committed as", "no net changes", "already exists", "didn't settle", "failed on", "more than",
    "discarded: check", "no longer shows",
  ] {
    expect endings.any(ending => ending.contains(words))
  }

  for first in [Ending.conflict, :fault, :too_many_changes, :unsettled] {
    expect drawn.any(script => script.retried.has(first))
  }

  expect not endings.any(ending => ending.contains("relied on"))
  expect_as_modeled(drawn[each(0..drawn.size)])
}
