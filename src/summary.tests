fn alone(judged: VerdictKind) -> Finding {
  Finding { is_variant: false, verdict: judged, carrying: none }
}

fn after(figures: List<Int>, judged: VerdictKind, outcome: FollowingKind) -> Finding {
  Finding { ..alone(judged), carrying: Carrying { figures, outcome } }
}

fn variant(finding: Finding) -> Finding { Finding { ..finding, is_variant: true } }

fn sources(findings: [Finding]) -> Text {
  slips(findings).map(slip => "{slip.figure_number} {slip.source.name}").join(", ")
}

test "a slip is a main figure that's not explained, and carries nothing or does not follow" {
  expect sources(VerdictKind.all.map(alone)) == "3 unknown"
  expect sources([variant(alone(:not_explained))]) == ""

  (judged, outcome) = (each(VerdictKind.all), each(FollowingKind.all))
  expect sources([alone(:exact), after([1], judged, outcome)])
    == if (judged, outcome) is (:not_explained, :does_not_follow) { "2 unknown" } else { "" }
}

test "each kind of witness points its own way" {
  for (outcome, expected) in [
    (FollowingKind.follows, "unknown unknown author author"),
    (FollowingKind.does_not_follow, "copyist copyist unknown unknown"),
    (FollowingKind.undecided, "unknown unknown unknown unknown"),
  ] {
    found = VerdictKind.all.map(
      judged => slips([alone(:not_explained), after([1], judged, outcome)])[0].source
    )
    expect found.map(source => source.name).join(" ") == expected
  }
}

test "one witness the other way leaves the source unknown, and one that says nothing doesn't" {
  for_author = after([1], :not_explained, :follows)
  agreeing: List<Finding> = [alone(:not_explained), for_author, for_author]
  expect sources(agreeing + [after([1], :exact, :does_not_follow)]) == "1 unknown"
  expect sources(agreeing + [after([1], :exact, :follows)]) == "1 author"
}

test "a witness is a main figure that carries just one slip" {
  slip = alone(:not_explained)
  expect sources([slip, variant(after([1], :exact, :does_not_follow))]) == "1 unknown"

  of_both = after([1, 2], :exact, :does_not_follow)
  expect sources([slip, slip, of_both]) == "1 unknown, 2 unknown"
  expect sources([alone(:undecided), slip, of_both]) == "2 copyist"
}

test "a figure isn't a witness to the slips behind those that it carries" {
  expect sources([
    alone(:not_explained),
    after([1], :not_explained, :follows),
    after([2], :exact, :does_not_follow),
  ]) == "1 author"
}
