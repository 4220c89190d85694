import icons { Icon }
import extra/code_view
import ../rules/output/outfit_report { OutfitReport }
import ../rules/output/turnaround { turnaround_svg }
import ../state/dressing
import ../state/studio
import ./download { download }
import ./wide_dialog { WideDialog }

pub view ExportDialog(on.close) {
  live exported = OutfitReport(dressing.outfit, studio.wardrobe, dressing.figure)

  <WideDialog title="Export this outfit" on.close={on.close()}>
    <div class="row">
      <button on.click={download("outfit.txt", @exported.as_text())}>
        <Icon name={icons.file_text}/>"Text, for the artist"
      </button>
      <button on.click={download("outfit.json", @exported.as_json())}>
        <Icon name={icons.braces}/>"JSON, for the game"
      </button>
      <button on.click={download("outfit.svg", turnaround_svg(dressing.figure))}>
        <Icon name={icons.image}/>"SVG, from four sides"
      </button>
    </div>
    <code_view.Code text={@exported.as_text()} title="outfit.txt" line_numbers={false} wrap={true}/>
  </WideDialog>
}
