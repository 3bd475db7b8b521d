// How the page shows a dive's report.
import ./dive { Figures }
import ./dive_log { Report }
import ./notes { Entry, Notes }

const aim = "Aim to warn as many birds as you can without their seeing you."

table Figure    | label: Str {
  saw_it        | "Saw it"
  warned        | "Warned"
  unmoved       | "Unmoved"
  longest_chain | "Longest chain"
  put_up        | "Put up"
}

fn Figure.text_in(self, figures: Figures) -> Text {
  value: Int = match self {
    :saw_it => figures.saw_it
    :warned => figures.warned
    :unmoved => figures.unmoved
    :longest_chain => figures.longest_chain
    :put_up => figures.put_up
  }

  value.with_commas()
}

fn whose(report: Report) -> Str {
  if report.is_mine { "yours" } else { "the falcon’s own" }
}

fn announcement(entry: Entry) -> Text {
  figures = Figure.all.map(figure => "{figure.label} {figure.text_in(entry.report.figures)}")
  ending = if entry.is_best_yet { " Best yet." } else { "" }
  "Your dive {entry.report.number}: {figures.join(", ")}.{ending}"
}

pub view LatestReport(notes: Notes) {
  if not notes.latest.is_empty() or notes.visit_best is none {
    <div class="report">
      if notes.latest.first() is some(entry) {
        <h2><Title entry={entry}/></h2>
        <dl>
          for figure in Figure.all {
            <div class={figure.name}>
              <dt>{figure.label}</dt>
              <dd>{figure.text_in(entry.report.figures)}</dd>
            </div>
          }
        </dl>
      }
      if notes.visit_best is none { <p class="aim">{aim}</p> }
    </div>
  }

  // This is always drawn, since a screen reader announces only a change to one that's there.
  <p class="sr-only" role="status">
    if notes.my_latest() is some(entry) { {announcement(entry)} }
  </p>
}

view Title(entry: Entry) {
  "Dive {entry.report.number} "
  <small>{whose(entry.report)}</small>
  if entry.is_best_yet { " " <mark>"Best yet"</mark> }
}
