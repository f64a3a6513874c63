// Everything that's closed now, or is going to be.
import calls
import icons { Icon }
import locale
import widgets/dialog
import ../../src/account
import ../../src/closures { Notice, Noticeboard }
import ../../src/network
import ./layout { Shell }
import ./trail_map { Marks, TrailMap }
import ./wording

view ClosuresScreen() at "/closures" in Shell {
  live viewer = await Server.account.viewer()
  live board = await Server.closures.board()
  live atlas = await Server.network.atlas()
  live current = @board.notices.filter(notice => notice.closure.covers(@board.today))
  live coming = @board.notices.filter(notice => not notice.closure.covers(@board.today))

  <title>"Closures"</title>
  <main class="flow">
    <header>
      <hgroup><h1>"Closures"</h1><p>"Every guide already allows for these."</p></hgroup>
      if @viewer.is_editor {
        <a class="button primary" href="/closures/new"><Icon name={icons.ban}/>"Close a segment"</a>
      } else {
        <a class="button primary" href="/reports/new">
          <Icon name={icons.flag}/>"Report a closure"
        </a>
      }
    </header>
    <div class="beside">
      <div class="stack">
        <h2>"Closed today"</h2>
        if @current.is_empty() { <p class="empty">"Every path is open today."</p> }
        <Notices id="current" notices={@current} board={@board} may_edit={@viewer.is_editor}/>
        if not @coming.is_empty() {
          <h2>"Coming up"</h2>
          <Notices id="coming" notices={@coming} board={@board} may_edit={@viewer.is_editor}/>
        }
      </div>
      if not @atlas.junctions.is_empty() {
        <div class="drawings">
          <TrailMap
            atlas={@atlas}
            marks={Marks { closed: @current.map(notice => Text(notice.closure.segment)) }}
          />
        </div>
      }
    </div>
  </main>
}

view Notices(notices: List<Notice>, board: Noticeboard, may_edit: Bool, ...ul) {
  <ul class="cards" ...>
    for notice in notices {
      <NoticeCard notice={notice} board={board} may_edit={may_edit}/>
    }
  </ul>
}

view NoticeCard(notice: Notice, board: Noticeboard, may_edit: Bool) {
  live name = notice.segment_name
  live decision = calls.deciding_on(notice.closure)

  <li class="card">
    <div class="row">
      <h3>{@name}</h3>
      if may_edit {
        <a
          class="button ghost small end"
          href="/closures/{notice.id}/edit"
          aria-label="Edit the closure of {@name}"
        >
          "Edit"
        </a>
        <button
          class="small"
          aria-label="Lift the closure of {@name}"
          on.click={
            if await dialog.confirm(
              "Lift the closure of {@name}?",
              detail: once_lifted(notice, board),
              accept: "Lift it",
            ) {
              await Server.closures.lift(notice.id, @decision.seen)
            }
          }
        >
          "Lift"
        </button>
      }
    </div>
    <p class="days">"Closed {wording.days(notice.closure)}"</p>
    <p>{notice.closure.reason}</p>
    if not notice.routes.is_empty() {
      <small class="muted">"Part of {locale.list(notice.routes)}"</small>
    }
  </li>
}

// The board has every closure that isn't over.
fn once_lifted(lifted: Notice, board: Noticeboard) -> Text {
  others =
    board.notices.filter(it => it.closure.segment == lifted.closure.segment and it.id != lifted.id)
  if others.is_empty() { return "The guides will stop avoiding it." }
  "{lifted.segment_name} is still closed {locale.list(others.map(it => wording.days(it.closure)))}."
}
