import fields
import icons { Icon }
import extra/data_table
import ../rules/check_report { CheckReport }
import ../rules/checklist { Checklist, Scope }
import ../rules/findings { facings_in_words }
import ../rules/misfit { Misfit }
import ../state/camera
import ../state/checking
import ../state/dressing
import ../state/studio
import ../state/workshop
import ./export_dialog { download }
import ./wide_dialog { WideDialog }

data Row { position: Int, kind: Text, details: Text, facings: Text }
pub Row is fields.Fields

fn row_of(position: Int, misfit: Misfit) -> Row {
  Row {
    position,
    kind: misfit.fault.title(),
    details: misfit.fault.sentences().join(" "),
    facings: facings_in_words(misfit.facings),
  }
}

fn try_on(misfit: Misfit) {
  dressing.try_on(misfit.sample.outfit)
  camera.face(misfit.sample.facing)
  checking.close()
}

pub view SurveyDialog() {
  live misfits = checking.checklist?.misfits() else []
  live rows = List.filled_by(@misfits.size, at => row_of(at, @misfits[at]))
  live columns = [
    data_table.column("kind", "Problem", filter: true),
    data_table.column("details", "Details", cell_class: "wrap words"),
    data_table.column("facings", "Facing", cell_class: "facings"),
    data_table.actions_column("Actions", width: 170),
  ]
  live table = data_table.table(@rows, row => "{row.position}", @columns)

  <WideDialog title="Wardrobe check" on.close={checking.close()}>
    <div role="status">
      if checking.checklist is some(checklist) {
        <p
          class="summary"
          class.alert={not checklist.is_complete}
          class.warning={not checklist.is_complete}
        >
          {checklist.verdict()}
        </p>
      } else {
        <p class="working"><span class="spinner"></span>"Checking every outfit…"</p>
      }
    </div>
    if checking.checklist is some(checklist) { <ScopeAndExports checklist={checklist}/> }
    // This takes the focus when a row that had it goes.
    <div class="rows" tabindex="-1">
      if not @rows.is_empty() {
        <data_table.DataTable table={@table} label="Problems">
          view cell(row, field) {
            if field == "actions" {
              if @misfits.get(row.position) is some(misfit) { <Actions misfit={misfit}/> }
            } else {
              "{@table.cell_text(row, field)}"
            }
          }
        </data_table.DataTable>
      }
    </div>
  </WideDialog>
}

view Actions(misfit: Misfit) {
  <div class="actions">
    if misfit.fault is :drawing(drawing)
        and studio.wardrobe.items.get(drawing.owner.tag) is some(item) {
      <button
        class="small"
        on.click={workshop.draw(drawing.gap(), item, sample: copy misfit.sample.outfit)}
      >
        "Draw it"
      </button>
    }
    <button class="small" on.click={try_on(misfit)}>"Try on"</button>
  </div>
}

view ScopeAndExports(checklist: Frozen<Checklist>) {
  live scope = Scope(studio.body, studio.wardrobe, studio.rulebook)

  fn report() -> CheckReport { CheckReport(checklist, @scope, studio.wardrobe) }

  <div class="scope">
    <div class="left-out muted">
      for sentence in @scope.sentences() { <p>{sentence}</p> }
    </div>
    <div class="row">
      <button class="small" on.click={download("wardrobe-check.txt", report().as_text())}>
        <Icon name={icons.file_text}/>"Download text"
      </button>
      <button class="small" on.click={download("wardrobe-check.json", report().as_json())}>
        <Icon name={icons.braces}/>"Download JSON"
      </button>
    </div>
  </div>
}
