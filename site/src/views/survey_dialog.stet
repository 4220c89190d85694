import fields
import extra/data_table
import ../rules/findings { facings_in_words }
import ../rules/misfit { Misfit }
import ../state/camera
import ../state/checking
import ../state/dressing
import ./wide_dialog { WideDialog }

data Row { position: Int, kind: Text, details: Text, facings: Text }
pub Row is fields.Fields

fn row_of(position: Int, misfit: Misfit) -> Row {
  Row {
    position,
    kind: misfit.fault.title(),
    details: misfit.fault.sentences().join(" "),
    facings: facings_in_words(misfit.facings),
  }
}

pub view SurveyDialog() {
  live misfits = checking.checklist?.misfits() else []
  live rows = List.filled_by(@misfits.size, at => row_of(at, @misfits[at]))
  live columns = [
    data_table.column("kind", "Problem", filter: true),
    data_table.column("details", "Details", cell_class: "wrap words"),
    data_table.column("facings", "Facing", cell_class: "facings"),
    data_table.actions_column("Try on", width: 90),
  ]
  live table = data_table.table(@rows, row => "{row.position}", @columns)

  fn try_on(misfit: Misfit) {
    dressing.try_on(misfit.sample.outfit)
    camera.face(misfit.sample.facing)
    checking.close()
  }

  <WideDialog title="Wardrobe check" on.close={checking.close()}>
    <div role="status">
      if checking.checklist is some(checklist) {
        <p class="summary" class.incomplete={not checklist.is_complete}>{checklist.verdict()}</p>
      } else {
        <p class="working"><span class="spinner"></span>"Checking every outfit…"</p>
      }
    </div>
    if not @rows.is_empty() {
      <data_table.DataTable table={@table} label="Problems">
        view cell(row, field) {
          if field == "actions" {
            <button class="small" on.click={try_on(@misfits[row.position])}>"Try on"</button>
          } else {
            "{@table.cell_text(row, field)}"
          }
        }
      </data_table.DataTable>
    }
  </WideDialog>
}
