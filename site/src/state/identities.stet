// Gives speakers the hidden identities that say who is the same person on two devices.
import uuid
import ../rules/study { Identity, Study }
import ./saving

pub fn new_identity() -> Identity { uuid.v4(Random.bytes(16)) }

// An earlier release's speakers get identities before any backup or step to undo could lack them.
// Saving those as the page opens could write over work that's still being recovered from a crash.
pub fn identify_open_study() {
  fresh = saving.store.value.unidentified().map(id => (id, new_identity()))
  if fresh.is_empty() { return }
  saving.store.change(study => {
    for (id, identity) in fresh { study.identify(id, identity) }
  })
}

pub fn identify_backup(edit backup: Study) {
  for id in backup.unidentified() { backup.identify(id, new_identity()) }
}
