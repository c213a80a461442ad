// Puts a handout together. Each figure is judged and then laid out at once, so that only one
// figure's workings are held at a time.
import ./judgment
import ./layout { Page }
import ./summary { Finding }
import ./verdict
import ./wording { Wording }
import ./worksheet { Worksheet }

// `work_limit` is how many operations each search may spend on one of the author's figures.
pub fn write(
  sheet: Worksheet,
  wording: Wording,
  work_limit: Int,
  should_follow: Bool = false,
) -> Text {
  // The only workings that are shown are those of the figure that was just judged.
  claim never uses Page.add_working except [Page.add_judgment, Page.add_following]
  claim before Page.add_judgment(_, figure, shown) {
    last judgment.of(figure) returned found and shown == found
  }

  claim before Page.add_following(_, shown) {
    last judgment.follow returned some(found) and shown == found
  }

  // A figure is followed straight after its verdict.
  claim before judgment.follow(figure, _, _) {
    last judgment.of(judged) returned _ and judged == figure
  }

  // Every search is by this worksheet, and gets all the effort.
  claim never uses verdict.judge except [judgment.of, judgment.follow]
  claim before judgment.of(_, used, limit) { identical(used, sheet) and limit == work_limit }
  claim before judgment.follow(_, used, limit) { identical(used, sheet) and limit == work_limit }

  var page = Page(sheet, wording), findings = List<Finding>()
  if sheet.title is some(title) { page.add_title(title) }
  for at, item in sheet.items {
    match item {
      :note(note) => page.add_note(note, is_after_note: sheet.items.get(at - 1) is some(:note(_)))
      :formula(name, text, formula) => page.add_formula(name, text, formula)
      :figure(position) => {
        figure = sheet.figures[position]
        judged = judgment.of(figure, sheet, work_limit)
        page.add_judgment(figure, judged)
        if should_follow {
          following = judgment.follow(figure, sheet, work_limit)
          if following is some(found) { page.add_following(found) }
          findings.push(Finding.of(figure, judged, following))
        }
      }
    }
  }

  if not findings.is_empty() { page.add_summary(summary.of(sheet, findings)) }
  page.text
}
