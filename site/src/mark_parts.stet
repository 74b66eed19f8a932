// Showing and setting the marks that steer the plan. `id` is that of a drive or a place.
import widgets/menus
import ../../src/marks { Mark, Marked }

pub view MarkBadges(id: Text) {
  live marked = Server.marks.list()

  for row in @marked else [] if row.id == id key row.mark {
    " " <span class="badge mark">{row.mark.words}</span>
  }
}

pub view DriveMarkItems(id: Text) {
  <MarkItem id={id} mark={:full}/>
  <MarkItem id={id} mark={:staying_put}/>
}

pub view MarkItem(id: Text, mark: Mark) {
  live marked = Server.marks.list()

  is_on = @marked?.has(Marked { id, mark }) else return

  <menus.MenuItem on.click={await Server.marks.set(id, mark, not is_on)}>
    if is_on { "No longer {mark.words}" } else { "Mark as {mark.words}" }
  </menus.MenuItem>
}
