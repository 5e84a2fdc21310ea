import widgets/dialog
import widgets/toasts
import widgets/tooltips
import ./desk
import ./page/views/checklist { Checklist }
import ./page/views/letters { EmailSheet, ReplySheet }
import ./page/views/threads { Threads }
import ./page/views/top_bar { TopBar }
import ./page/views/welcome { Welcome }
import ./review/review { Review }

// No reply is copied unless it's ready, or the clerk has said to copy it anyway.
claim before Clipboard.write {
  Review.is_ready returned true or dialog.confirm returned true
}

view Page() {
  <TopBar/>
  <main class="desk">
    <EmailSheet/>
    if desk.is_empty {
      <Welcome/>
    } else {
      <Checklist/>
      <ReplySheet/>
      <Threads/>
    }
  </main>
  <dialog.ConfirmDialog/>
  <toasts.ToastList/>
  <tooltips.Tooltips/>
}
