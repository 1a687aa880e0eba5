// The stored data. Its rows, and the code that reads, edits and checks them, are in state/.
part state/cache, state/edits, state/queries, state/rows, state/rules, state/specs, proofs/state

import json { Json }
import server/saved_state { Tx }
import server/store
import ./baseline
import ./catalog { Catalog, Move }
import ./cpu { Cpu, Feature, Features, Shortfall, is_within, misses_some }
import ./reports { Rejection }
import ./tally { Tally }

pub const operator_role = 1

pub type State {
  pub catalog: Frozen<Catalog> = Frozen.of(Catalog {}),
  pub hosts: store.Table<Text, Host> = store.Table(),
  pub guests: store.Table<Text, Guest> = store.Table(),
  pub models: store.Table<Text, CpuModel> = store.Table(),
  pub tallies: store.Table<Int, Tallies, store.Unsaved> = store.Table(),
}

pub State is store.Tables

pub const database = saved_state.Database<State>.new()
