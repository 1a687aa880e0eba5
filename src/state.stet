// The stored data, and the rules that every change to it has to pass.
import json { Json }
import server/saved_state { Tx }
import server/store
import ./catalog { Catalog }

pub const operator_role = 1

// Only an admitted host counts toward the baseline.
pub type Status is Json = candidate | admitted

pub data Host { status: Status = :candidate }

pub type State {
  pub catalog: Frozen<Catalog> = Frozen.of(Catalog {}),
  pub hosts: store.Table<Text, Host> = store.Table(),
}

pub State is store.Tables

pub const database = saved_state.Database<State>.new()

pub State is saved_state.Stored {
  keeps_members = true

  fn rules(before: State, after: State, edit tx: Tx) {
    State { catalog, hosts } = after  // A new table won't compile until it's listed here.

    by_operator = tx.role >= operator_role
    tx.guard_rule("only operators change the catalog", by_operator or catalog == before.catalog)
    tx.guard_rule(
      "only operators change hosts",
      hosts.all_changes(before.hosts, (_, _, _) => by_operator),
    )
    tx.guard_rule(
      "at most 1,000 hosts",
      hosts.size() <= 1_000,
      message: "There are too many hosts.",
    )
  }
}
