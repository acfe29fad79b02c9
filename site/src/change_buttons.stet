// The buttons that edit and remove a paper or a quantity, as far as the server allows that.
import calls { Seen }
import widgets/dialog

// `shown` is what a removal has to find unchanged. `lock` is said in place of the buttons.
pub view ChangeButtons<T: Owned + Copy + Equal>(
  name: Text,
  shown: T,
  lock: Text?,
  may_edit: Bool,
  may_remove: Bool,
  on.edit,
  on.remove: Seen<T>,
) {
  live decision = calls.deciding_on(shown)

  action remove() {
    skip if running

    if await dialog.confirm("Remove {name}?", accept: "Remove it", is_destructive: true) {
      await on.remove(@decision.seen)
    }
  }

  if may_remove {
    <button class="ghost" on.click={remove()}>"Remove"</button>
  }
  if may_edit { <button class="ghost" on.click={on.edit()}>"Edit"</button> }
  if lock is some(reason) { <small class="muted">{reason}</small> }
}
