import icons { Icon }
import widgets/dialog

pub view WideDialog(title: Str, on.close, children: view()) {
  <dialog.Dialog class="wide-dialog" aria-label={title} on.close={on.close()}>
    <div class="content">
      <div class="heading">
        <h2>{title}</h2>
        <button class="icon ghost" aria-label="Close" on.click={on.close()}>
          <Icon name={icons.x}/>
        </button>
      </div>
      children()
    </div>
  </dialog.Dialog>
}
