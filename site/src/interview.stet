// The branch that's being asked about on each tree. Every tab shows the same questions, in place of
// the list of branches. So none can change a branch or reuse its tag while answers refer to it.
import storage
import ./draft { Draft }
import ./garden
import ./planting { Planting }
import ./tag { Tag }

live store = storage.slot("drafts", Map<Int, Draft>(), area: :unsent)

pub fn draft_for(id: Int) -> Draft? { @store.value.get(id) }

pub fn keep(id: Int, draft: Draft) { @store.change(drafts => drafts[id] = draft) }

pub fn discard(id: Int) {
  @store.change(drafts => drafts.retain((other, _) => other != id))
}

pub fn carry_over(id: Int, last_year: Planting) {
  draft = draft_for(id) else return
  if draft.carried_over(last_year) is some(kept) { keep(id, kept) } else { discard(id) }
}

// Puts the draft on the tree, and returns its tag if there was still a place for it.
pub fn finish(id: Int) -> Tag? {
  draft = try draft_for(id)
  discard(id)
  try garden.change(id, planting => draft.save_to(edit planting))
}
