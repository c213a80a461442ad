// What was found about each figure of a passage, and which figures are slips.
import ./habits { Habit }
import ./judgment { Following, Judgment }
import ./verdict { VerdictKind }
import ./worksheet { Figure, Worksheet }

// `figures` has the number of each carried figure, once. `verdict` is by the steps that remain.
pub data Carrying { figures: List<Int>, verdict: VerdictKind }

// One is kept for every figure, in figure order, so it leaves out the workings, which may be long.
// `carrying` is none if the figure carries nothing.
pub data Finding { is_variant: Bool, verdict: VerdictKind, carrying: Carrying? }

pub fn Finding.of(figure: Figure, judged: Judgment, following: Following?) -> Finding {
  Finding {
    is_variant: figure.is_variant,
    verdict: judged.verdict.kind(),
    carrying: following.map(found => Carrying {
      figures: found.carried,
      verdict: found.verdict.kind(),
    }),
  }
}

fn Finding.is_slip(self) -> Bool {
  not @is_variant
    and @verdict is :not_explained
    and @carrying?.verdict is none | some(:not_explained)
}

pub table Source | words: Str {
  author         | "perhaps the author's"
  copyist        | "perhaps a copyist's"
  unknown        | "source unknown"
}

// Where a witness points, given its own verdict and its verdict from the carried figures.
table testimony(own: VerdictKind, from_carried: VerdictKind) -> Source {
  :not_explained or :undecided | :exact or :explained => :author
  :exact or :explained         | :not_explained       => :copyist
  _                            | _                    => :unknown
}

table source_of(points_to_author: Bool, points_to_copyist: Bool) -> Source {
  true  | false => :author
  false | true  => :copyist
  _     | _     => :unknown
}

pub data Slip { figure_number: Int, source: Source }

fn slips(findings: [Finding]) -> List<Slip> {
  // Nobody is blamed for a figure that may be right, or that may only repeat an earlier slip.
  claim every slip in result {
    findings.get(slip.figure_number - 1) is some(blamed)
      and not blamed.is_variant
      and blamed.verdict is :not_explained
      and if blamed.carrying is some(carrying) { carrying.verdict is :not_explained }
  }

  var testified = Set<(Int, Source)>()
  for witness in findings {
    if not witness.is_variant
        and witness.carrying is some(carrying)
        and carrying.figures.filter(number => findings[number - 1].is_slip()) is [only] {
      testified.add((only, testimony(witness.verdict, carrying.verdict)))
    }
  }

  var found = List<Slip>()
  for at, finding in findings {
    if not finding.is_slip() { continue }
    figure_number = at + 1
    source =
      source_of(testified.has((figure_number, :author)), testified.has((figure_number, :copyist)))
    found.push(Slip { figure_number, source })
  }

  found
}

pub data Summary { findings: List<Finding>, slips: List<Slip>, habits: List<Habit> }

pub fn of(sheet: Worksheet, take findings: List<Finding>) -> Summary {
  require findings.size == sheet.figures.size

  Summary { slips: slips(findings), habits: habits.best(sheet), findings }
}
