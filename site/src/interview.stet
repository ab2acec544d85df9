// The branch that's being asked about on each tree. It's kept for as long as the tab is open, so a
// phone that reloads the page in the garden doesn't lose it.
import storage
import ./draft { Draft }
import ./garden
import ./tag { Tag }

live store = storage.slot("drafts", Map<Int, Draft>(), area: :session)

pub fn draft_for(id: Int) -> Draft? { @store.value.get(id) }

pub fn keep(id: Int, draft: Draft) { @store.change(drafts => drafts[id] = draft) }

pub fn discard(id: Int) {
  @store.change(drafts => drafts.retain((other, _) => other != id))
}

// Puts the draft on the tree, and returns its tag if there was still a place for it.
pub fn finish(id: Int) -> Tag? {
  draft = try draft_for(id)
  discard(id)
  try garden.change(id, planting => draft.save_to(edit planting))
}
