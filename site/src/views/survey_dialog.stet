import fields
import extra/data_table
import ../rules/findings { facings_in_words }
import ../rules/share_code
import ../rules/survey { Misfit }
import ../state/camera
import ../state/dressing
import ../state/studio
import ./wide_dialog { WideDialog }

data Row { position: Int, kind: Text, items: Text, details: Text, facings: Text }
pub Row is fields.Fields

fn row_of(position: Int, misfit: Misfit) -> Row {
  Row {
    position,
    kind: misfit.problem.title(),
    items: misfit.names.join(" + "),
    details: misfit.problem.sentences().join(" "),
    facings: facings_in_words(misfit.problem.facings),
  }
}

pub view SurveyDialog(on.close) {
  live misfits = studio.misfits()
  live rows = List.filled_by(@misfits.size, at => row_of(at, @misfits[at]))
  live columns = [
    data_table.column("items", "Wearing"),
    data_table.column("kind", "Problem", filter: true),
    data_table.column("details", "Details", cell_class: "wrap"),
    data_table.column("facings", "Facing"),
    data_table.actions_column("Try on", width: 90),
  ]
  live table = data_table.table(@rows, row => "{row.position}", @columns)

  fn try_on(misfit: Misfit) {
    dressing.wear(misfit.outfit)
    camera.face(misfit.problem.facings[0])
    on.close()
  }

  <WideDialog title="Wardrobe check" on.close={on.close()}>
    <p class="summary">
      "Trying every item alone and in every pair found {@rows.size.with_noun("problem", "problems")}. "
      "A clash that takes three items only shows when they're all worn."
    </p>
    <data_table.DataTable table={@table} label="Problems" empty="Every pair of items fits.">
      view cell(row, field) {
        if field == "actions" {
          <button class="small" on.click={try_on(@misfits[row.position])}>"Try on"</button>
        } else {
          "{@table.cell_text(row, field)}"
        }
      }
    </data_table.DataTable>
  </WideDialog>
}
