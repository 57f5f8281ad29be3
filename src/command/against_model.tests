// Compares all that the command prints with model.tests, on generated dialogues.
import random
import server/scenarios
import ../main { lipsync, refusal }
import ../model { Ahead, On, Phone, Rate, Rest, Said, Span, Take }

fn expect_as_modeled(recording: Take) {
  outcome = lipsync(recording.dialogue_file(), recording.options(), recording.table_file())
  printed = recording.printed() else {
    expect outcome == refusal(1, "line: there's no sound that takes any time")
    return
  }

  expect outcome.exit_code == 0
  expect outcome.stdout.lines().map(row => row.words().list().join(" ")) == printed.sheet
  expect outcome.stderr
    == printed.warnings.map(warning => "lipsync: warning: line:{warning}\n").join("")
}

test "the sheet and its warnings match a plain model" (recording: Take) with scenarios {
  expect_as_modeled(Take { ..recording, lead: :no_lead })
  expect_as_modeled(recording)
}

// Generated dialogues are mostly short, and a closure only lacks room in a crowd.
test "the sheet and its warnings match a plain model in long, crowded speech" with scenarios {
  var rng = random.new(each(0..4))
  has_lead = each(false, true)
  for rest in Rest.all {
    for rate in Rate.all {
      said = List.filled_by(150, _ => Said {
        phone: Phone.all[rng.below(Phone.all.size)],
        span: Span.all[rng.below(Span.all.size)],
        pause: Span.all.get(rng.below(3 * Span.all.size)),
        follows_comment: rng.below(10) == 0,
      })

      lead = if has_lead { Ahead.all[1 + rng.below(Ahead.all.size - 1)] } else { Ahead.no_lead }
      for on in On.all { expect_as_modeled(Take { said, rest, rate, on, lead }) }
    }
  }
}
