// How the page shows the latest report, and the field notes.
import extra/data_table
import ./dive { Figures }
import ./dive_log { Report }
import ./notes { Entry, Notes }

const aim = "Aim to warn as many birds as you can without their seeing you."

table Figure    | label: Str {
  saw_it        | "Saw it"
  warned        | "Warned"
  unmoved       | "Unmoved"
  longest_chain | "Longest chain"
  put_up        | "Put up"
}

fn Figure.text_in(self, figures: Figures) -> Text {
  value: Int = match self {
    :saw_it => figures.saw_it
    :warned => figures.warned
    :unmoved => figures.unmoved
    :longest_chain => figures.longest_chain
    :put_up => figures.put_up
  }

  value.with_commas()
}

fn whose(report: Report) -> Str {
  if report.is_mine { "yours" } else { "the falcon’s own" }
}

fn announcement(entry: Entry) -> Text {
  figures = Figure.all.map(figure => "{figure.label} {figure.text_in(entry.report.figures)}")
  ending = if entry.is_best_yet { " Best yet." } else { "" }
  "Your dive {entry.report.number}: {figures.join(", ")}.{ending}"
}

pub view LatestReport(notes: Notes) {
  if not notes.latest.is_empty() or notes.visit_best() is none {
    <div class="report">
      if notes.latest.first() is some(entry) {
        <h2><Title entry={entry}/></h2>
        <dl>
          for figure in Figure.all {
            <div class={figure.name}>
              <dt>{figure.label}</dt>
              <dd>{figure.text_in(entry.report.figures)}</dd>
            </div>
          }
        </dl>
      }
      if notes.visit_best() is none { <p class="aim">{aim}</p> }
    </div>
  }

  // This is always drawn, since a screen reader announces only a change to one that's there.
  <p class="sr-only" role="status">
    if notes.my_latest() is some(entry) { {announcement(entry)} }
  </p>
}

view Title(entry: Entry) {
  "Dive {entry.report.number} "
  <small>{whose(entry.report)}</small>
  if entry.is_best_yet { " " <mark>"Best yet"</mark> }
}

pub view FieldNotes(notes: Notes) {
  live columns = [data_table.column("dive", "Dive", has_data: false)] + Figure.all.map(
    figure => data_table.column(figure.name, figure.label, numeric: true, has_data: false)
  )
  live table = data_table.table(notes.latest, entry => "{entry.report.number}", @columns)
  live dive_count = if notes.count == 0 {
    "no dives"
  } else {
    notes.count.with_noun("dive", "dives")
  }

  // It takes the focus so that the keys can scroll it, but Space is still for diving.
  <section class="field-notes" aria-label="Field notes" tabindex="0" on.keydown.space.prevent={}>
    <h2>"Field notes " <small>"{@dive_count} this evening"</small></h2>
    <dl>
      <dt>"Best this evening"</dt>
      <dd>{best_text(notes.evening_best, true)}</dd>
      <dt>"Best this visit"</dt>
      <dd>
        "{best_text(notes.visit_best(), notes.evening_best?.is_best_yet else false)} "
        <small>"with {Int(notes.bird_count).with_commas()} birds"</small>
      </dd>
      <dt>"Have seen no dive"</dt>
      <dd>{Int(notes.unaware).with_noun("bird", "birds")}</dd>
    </dl>
    if not notes.latest.is_empty() {
      <data_table.Table table={@table} label="Latest reports" cards={false} class="reports">
        view cell(entry, field) {
          if Figure.from_name(field) is some(figure) {
            <span class={figure.name}>{figure.text_in(entry.report.figures)}</span>
          } else {
            <Title entry={entry}/>
          }
        }
      </data_table.Table>
    }
  </section>
}

fn best_text(best: Entry?, is_of_this_evening: Bool) -> Text {
  report = best?.report else return "None yet"
  evening = if is_of_this_evening { "" } else { " of an earlier evening" }
  "{Figure.warned.text_in(report.figures)} warned, dive {report.number}{evening}"
}
