// The rules about saved data. Each is tested after every change, and `proved require` also has the
// prover show that no mutation can break it.
import server/saved_state { Tx }
import ./roles { Role }
import ./state { State }

// Explanations are pairs of settings, so their number grows with the square of this.
pub const max_list_size = 30

fn is_lead(tx: Tx) -> Bool { tx.role >= Role.lead.rank() }

pub fn keep_names(before: State, after: State, edit tx: Tx) {
  only_own_name = after.names.all_changes(before.names, (id, _, _) => id == tx.user_id)
  tx.guard_rule("only a lead can set someone else's name", only_own_name or is_lead(tx))
}

pub fn keep_lists(before: State, after: State, edit tx: Tx) {
  is_unchanged = after.settings.all_changes(before.settings, (_, _, _) => false)
  kept_leads = tx.keeps_rule("only a lead changes the lists", is_unchanged or is_lead(tx))
  proved require kept_leads

  keeps_kind = after.settings.all_changes(before.settings, (_, old_row, new_row) => {
    old_row is none or new_row is none or old_row?.kind == new_row?.kind
  })

  kept_kind = tx.keeps_rule("no setting moves to another list", keeps_kind)
  proved require kept_kind
}
