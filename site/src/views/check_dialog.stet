import fields
import icons { Icon }
import extra/data_table
import ../rules/check/report { CheckReport }
import ../rules/check/results { CheckResults }
import ../rules/check/scope { CheckScope }
import ../rules/check/wardrobe_problem { WardrobeProblem }
import ../rules/problems/wording { facings_in_words }
import ../state/camera
import ../state/check
import ../state/dressing
import ../state/studio
import ../state/workshop
import ./download { download }
import ./wide_dialog { WideDialog }

data Row { position: Int, kind: Text, details: Text, facings: Text }
pub Row is fields.Fields

fn row_of(position: Int, problem: WardrobeProblem) -> Row {
  Row {
    position,
    kind: problem.fault.kind().title,
    details: problem.fault.sentences().join(" "),
    facings: facings_in_words(problem.facings),
  }
}

fn try_on(problem: WardrobeProblem) {
  dressing.try_on(problem.sample.outfit)
  camera.face(problem.sample.facing)
  check.close()
}

pub view CheckDialog() {
  live problems = check.results?.problems() else []
  live rows = List.filled_by(@problems.size, at => row_of(at, @problems[at]))
  live columns = [
    data_table.column("kind", "Problem", filter: true),
    data_table.column("details", "Details", cell_class: "wrap words"),
    data_table.column("facings", "Facing", cell_class: "facings"),
    data_table.actions_column("Actions", width: 170),
  ]
  live table = data_table.table(@rows, row => "{row.position}", @columns)

  <WideDialog title="Wardrobe check" on.close={check.close()}>
    <div role="status">
      if check.results is some(results) {
        <p
          class="summary"
          class.alert={not results.is_complete}
          class.warning={not results.is_complete}
        >
          {results.verdict()}
        </p>
      } else {
        <p class="working"><span class="spinner"></span>"Checking every outfit…"</p>
      }
    </div>
    if check.results is some(results) { <ScopeAndExports results={results}/> }
    // This takes the focus when a row that had it goes.
    <div class="rows" tabindex="-1">
      if not @rows.is_empty() {
        <data_table.DataTable table={@table} label="Problems">
          view cell(row, field) {
            if field == "actions" {
              if @problems.get(row.position) is some(problem) { <Actions problem={problem}/> }
            } else {
              "{@table.cell_text(row, field)}"
            }
          }
        </data_table.DataTable>
      }
    </div>
  </WideDialog>
}

view Actions(problem: WardrobeProblem) {
  <div class="actions">
    if problem.fault is :gap(gap, _) and studio.wardrobe.items.get(gap.owner.tag) is some(item) {
      <button class="small" on.click={workshop.draw(gap, item, sample: copy problem.sample.outfit)}>
        "Draw it"
      </button>
    }
    <button class="small" on.click={try_on(problem)}>"Try on"</button>
  </div>
}

view ScopeAndExports(results: Frozen<CheckResults>) {
  live scope = CheckScope(studio.body, studio.wardrobe, studio.rulebook)

  fn report() -> CheckReport { CheckReport(results, @scope, studio.wardrobe) }

  <div class="scope">
    <div class="left-out muted">
      for sentence in @scope.sentences() { <p>{sentence}</p> }
    </div>
    <div class="row">
      <button class="small" on.click={download("wardrobe-check.txt", report().as_text())}>
        <Icon name={icons.file_text}/>"Download text"
      </button>
      <button class="small" on.click={download("wardrobe-check.json", report().as_json())}>
        <Icon name={icons.braces}/>"Download JSON"
      </button>
    </div>
  </div>
}
