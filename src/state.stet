// The stored data, and the rules that every change to it has to follow.
import server/saved_state { Tx }
import server/store
import ./names { Name }

// `owner` is a member's id.
pub data Pack { owner: Text }

pub type State { pub packs: store.Table<Name, Pack> = store.Table() }
pub State is store.Tables

pub const database = saved_state.Database<State>.new()

pub State is saved_state.Stored {
  keeps_members = true

  fn rules(before: State, after: State, edit tx: Tx) {
    State { packs } = after

    only_own_packs = packs.all_old_rows(before.packs, pack => pack.owner == tx.user_id)
      and packs.all_new_values(before.packs, pack => pack.owner, owner => owner == tx.user_id)
    tx.guard_rule("only its owner changes a pack", only_own_packs)
  }
}
