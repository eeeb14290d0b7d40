import widgets/dialog
import ./play/job { book_job }
import ./views/drawing { Paints }
import ./views/workbench { Workbench }

view Page() {
  <Paints/>
  <dialog.ConfirmDialog/>
  if book_job(1) is some(job) { <Workbench job={job}/> }
}
