import widgets/dialog
import widgets/toasts
import widgets/tooltips
import ./desk
import ./review { Review }
import ./views/checklist { Checklist }
import ./views/letters { EmailSheet, ReplySheet }
import ./views/threads { Threads }
import ./views/top_bar { TopBar }
import ./views/welcome { Welcome }

// No reply is copied unless it's ready, or the clerk has said to copy it anyway.
claim before Clipboard.write {
  Review.is_ready returned true or dialog.confirm returned true
}

view Page() {
  <TopBar/>
  <main class="desk">
    <EmailSheet/>
    if desk.is_empty {
      <Welcome/>
    } else {
      <Checklist/>
      <ReplySheet/>
      <Threads/>
    }
  </main>
  <dialog.ConfirmDialog/>
  <toasts.ToastList/>
  <tooltips.Tooltips/>
}
