// Asks before a backup replaces the plan. This isn't dialog.confirm, whose words couldn't follow a
// lock that's made while it waits.
import widgets/dialog
import ../rules/backups { Lock, Preview }
import ../rules/plan { Plan }
import ../wedding
import ../words

pub view BackupQuestion(backup: Plan, on.close) {
  preview = Preview(wedding.current, backup)

  <dialog.AlertDialog
    class="confirm"
    aria-labelledby="backup-title"
    aria-describedby="backup-detail backup-locks"
    on.close={on.close()}
  >
    <h2 id="backup-title">"Open {backup.details.title}?"</h2>
    <p id="backup-detail">"It replaces the plan that's open now."</p>
    if not preview.now.is_empty() or not preview.once_open.is_empty() {
      <div id="backup-locks">
        <Locks title="Locked now" locks={preview.now}/>
        <Locks title="Locked once it's open" locks={preview.once_open}/>
      </div>
    }
    <div class="confirm-buttons">
      <button autofocus on.click={on.close()}>"Cancel"</button>
      <button class="primary" on.click={if wedding.open_backup(backup, preview) { on.close() }}>
        "Open"
      </button>
    </div>
  </dialog.AlertDialog>
}

view Locks(title: Str, locks: [Lock]) {
  <section aria-label={title}>
    <h3>{title}</h3>
    if locks.is_empty() { <p class="muted">"No vendor has a guarantee."</p> }
    <ul class="ledger">
      for i, lock in locks key i {
        <li><span>{lock.vendor}</span> " " <strong>{words.people(lock.guarantee)}</strong></li>
      }
    </ul>
  </section>
}
