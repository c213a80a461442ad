// What was found about each figure of a passage, and which figures are slips.
import ./verdict { Following, Verdict }

pub table VerdictKind | words: Str {
  exact               | "Exact"
  explained           | "Explained"
  not_explained       | "Not explained"
  undecided           | "Undecided"
}

pub table verdict_kind(judged: Verdict) -> VerdictKind {
  :exact         => :exact
  :explained(_)  => :explained
  :not_explained => :not_explained
  :undecided(_)  => :undecided
}

pub table FollowingKind | words: Str {
  follows               | "follows"
  does_not_follow       | "does not follow"
  undecided             | "undecided"
}

pub table following_kind(following: Following) -> FollowingKind {
  :follows(_)      => :follows
  :does_not_follow => :does_not_follow
  :undecided(_)    => :undecided
}

// `figures` has the number of each carried figure, once.
pub data Carrying { figures: List<Int>, outcome: FollowingKind }

// One is kept for every figure, in figure order, so it leaves out the workings, which may be long.
// `carrying` is none if the figure carries nothing.
pub data Finding { is_variant: Bool, verdict: VerdictKind, carrying: Carrying? }

fn Finding.is_slip(self) -> Bool {
  not @is_variant
    and @verdict is :not_explained
    and @carrying?.outcome is none | some(:does_not_follow)
}

pub table Source | words: Str {
  author         | "perhaps the author's"
  copyist        | "perhaps a copyist's"
  unknown        | "source unknown"
}

// Where a witness points.
table testimony(judged: VerdictKind, outcome: FollowingKind) -> Source {
  :not_explained or :undecided | :follows         => :author
  :exact or :explained         | :does_not_follow => :copyist
  _                            | _                => :unknown
}

table source_of(points_to_author: Bool, points_to_copyist: Bool) -> Source {
  true  | false => :author
  false | true  => :copyist
  _     | _     => :unknown
}

pub data Slip { figure_number: Int, source: Source }

pub fn slips(findings: [Finding]) -> List<Slip> {
  // Nobody is blamed for a figure that may be right, or that may only repeat an earlier slip.
  claim every slip in result {
    findings.get(slip.figure_number - 1) is some(blamed)
      and not blamed.is_variant
      and blamed.verdict is :not_explained
      and if blamed.carrying is some(carrying) { carrying.outcome is :does_not_follow }
  }

  var testified = Set<(Int, Source)>()
  for witness in findings {
    if not witness.is_variant
        and witness.carrying is some(carrying)
        and carrying.figures.filter(number => findings[number - 1].is_slip()) is [only] {
      testified.add((only, testimony(witness.verdict, carrying.outcome)))
    }
  }

  var found = List<Slip>()
  for at, finding in findings {
    if not finding.is_slip() { continue }
    figure_number = at + 1
    source =
      source_of(testified.has((figure_number, :author)), testified.has((figure_number, :copyist)))
    found.push(Slip { figure_number, source })
  }

  found
}
